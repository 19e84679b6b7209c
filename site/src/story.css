.story { display: grid; gap: 1.1rem; }
.story > div { display: grid; gap: 0.55rem; }
.task { font-size: 1.15em; }
.report { line-height: 1.2; }
.report bdi { font-weight: 700; }

@media (orientation: portrait) or (height < 32rem) {
  .story { gap: 0.7rem; }
  .story > div { gap: 0.3rem; }
}
