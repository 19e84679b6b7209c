.portrait {
  display: grid;
  grid-template-columns: 6rem 1fr;
  align-items: center;
  gap: 1rem;
}

.no-picture { aspect-ratio: 1; }

.mix-up {
  display: grid;
  grid-template-columns: repeat(2, minmax(0, 7.5rem));
  justify-content: center;
  gap: 0.6rem 1.4rem;
  padding-top: 0.4rem;
  text-align: center;
}

.mix-up > p { grid-column: 1 / -1; font-style: italic; }
.touched :global(.swatch) { box-shadow: 0 0 0 3px var(--thread); }
.newest :global(.swatch) { box-shadow: 0 0 0 3px var(--gold); }
figure { margin: 0; }
figcaption { margin-top: 0.45rem; color: var(--faded-ink); font-size: 0.85em; line-height: 1.2; }
figcaption b { display: block; color: var(--ink); font-size: 1.15em; }

.favorite {
  display: grid;
  grid-template-columns: 2.8rem 1fr;
  align-items: center;
  gap: 0.7rem;
  font-size: 0.93em;
}

@media (orientation: portrait) or (height < 32rem) {
  .portrait { grid-template-columns: 4.2rem 1fr; }

  /* The words go beside the patches if there's room, and otherwise below. */
  .mix-up { display: flex; flex-wrap: wrap; gap: 0.3rem 0.9rem; }
  .mix-up > figure { width: 4.6rem; }
  .mix-up > p { flex: 1 5rem; text-align: start; }
}
