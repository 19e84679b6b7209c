.keepsake { animation: unfold 700ms ease-out; }
@keyframes unfold { from { opacity: 0; } }

.label { display: grid; align-content: start; gap: 0.55rem; }
footer { display: grid; gap: 0.5rem; }
.quietest { color: var(--faded-ink); font-size: 0.85em; font-weight: 400; }
.placing { font-weight: 700; }

.mix-ups {
  display: grid;
  grid-template-columns: repeat(auto-fit, minmax(min(100%, 18rem), 1fr));
  gap: 1.2rem;
  margin: 0;
  padding: 0;
}

.mix-ups li { margin: 0; }

/* A phone has no height to spare, so the buttons go two to a row. */
@media (orientation: portrait) or (height < 32rem) {
  footer { grid-template-columns: repeat(auto-fit, minmax(min(100%, 9.5rem), 1fr)); }
  footer button { padding-inline: 0.4rem; white-space: normal; }
}

@media (orientation: landscape) and (height >= 32rem) {
  .room.keepsake > .label { grid-row: 1 / -1; align-self: center; }
  .mix-ups .eyebrow { text-align: center; }

  /* The next heading peeks in at the bottom, to show that there's more. */
  .room.keepsake { --quilt-height: max(14rem, 100svh - 12.5rem); min-height: 0; }
}
