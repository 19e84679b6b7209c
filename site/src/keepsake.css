.keepsake { animation: unfold 700ms ease-out; }
@keyframes unfold { from { opacity: 0; } }

.label { display: grid; align-content: start; gap: 0.55rem; }
footer { display: grid; gap: 0.5rem; }
.quietest { color: var(--faded-ink); font-size: 0.85em; font-weight: 400; }
.placing { font-weight: 700; }
h3 { font-size: 1.25em; font-style: italic; }

/* Every story lies unseen behind the one that's shown, so there's just room for the longest, and the
   buttons below stay still. */
.stories { display: grid; }
.spacer { visibility: hidden; }

.details, .spacer {
  grid-area: 1 / 1;
  display: grid;
  align-content: center;
  gap: 0.5rem;
  min-height: 14rem;
  margin-block: 0.3rem;
  padding-block: 0.7rem;
  border-block: 1px dashed #8c3b3260;
  font-size: 0.93em;
}

.touched, .newest { padding: 0 0.5em 0.1em; border-radius: 1em; white-space: nowrap; }
.touched { background: var(--thread); color: #fff; }
.newest { background: var(--gold); }

.mix-ups {
  display: grid;
  grid-template-columns: repeat(auto-fit, minmax(min(100%, 18rem), 1fr));
  gap: 1.2rem;
  margin: 0;
  padding: 0;
}

.mix-ups li { margin: 0; }

/* A phone has no height to spare. A short story is spread out, so that it leaves no blank band, and
   the buttons go two to a row. */
@media (orientation: portrait) or (height < 32rem) {
  .details, .spacer {
    align-content: space-evenly;
    gap: 0.25rem;
    min-height: 0;
    margin-block: 0;
    padding-block: 0.25rem;
  }

  footer { grid-template-columns: repeat(auto-fit, minmax(min(100%, 9.5rem), 1fr)); }
  footer button { padding-inline: 0.4rem; white-space: normal; }
}

@media (orientation: landscape) and (height >= 32rem) {
  .room.keepsake > .label { grid-row: 1 / -1; align-self: center; }
  .mix-ups .eyebrow { text-align: center; }

  /* The next heading peeks in at the bottom, to show that there's more. */
  .room.keepsake { --quilt-height: max(14rem, 100svh - 12.5rem); min-height: 0; }
}
