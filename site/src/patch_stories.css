h3 { font-size: 1.25em; font-style: italic; }

/* The story and its spacers share one cell. */
.stories { display: grid; }
.spacer { visibility: hidden; }

.details, .spacer {
  grid-area: 1 / 1;
  display: grid;
  align-content: center;
  gap: 0.5rem;
  min-height: 14rem;
  margin-block: 0.3rem;
  padding-block: 0.7rem;
  border-block: 1px dashed color-mix(in srgb, var(--binding) 37.6%, transparent);
  font-size: 0.93em;
}

.touched, .newest { padding: 0 0.5em 0.1em; border-radius: 1em; white-space: nowrap; }
.touched { background: var(--thread); color: #fff; }
.newest { background: var(--gold); }

/* A phone has no height to spare. A short story is spread out, so that it leaves no blank band. */
@media (orientation: portrait) or (height < 32rem) {
  .details, .spacer {
    align-content: space-evenly;
    gap: 0.25rem;
    min-height: 0;
    margin-block: 0;
    padding-block: 0.25rem;
  }
}
