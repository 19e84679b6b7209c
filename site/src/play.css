.tally {
  grid-area: tally;
  display: flex;
  flex-wrap: wrap;
  justify-content: space-between;
  column-gap: 0.8rem;
  align-self: end;
  margin: 0;
  padding-inline: 0.6rem;
}

dt { color: var(--chalk); font-size: 0.72rem; letter-spacing: 0.14em; text-transform: uppercase; }
dd { margin: 0; color: var(--linen); font-size: 1.7em; line-height: 1.3; }
.mistakes { display: flex; align-items: center; gap: 0.35rem; height: 1.3em; }

.cross {
  display: grid;
  place-items: center;
  width: 1.5rem;
  height: 1.5rem;
  border: 1.5px dashed var(--chalk);
  border-radius: 4px;
  font-size: 1rem;
  transition: background-color 400ms, rotate 400ms;
}

.stitched { border-color: #fff8; background: var(--thread); color: #fff; rotate: -6deg; }

/* The quilt stays still when an answer makes the card taller than the screen. */
@media (orientation: landscape) and (height >= 32rem) {
  .play > :global(.wall) { max-height: calc(100svh - 5rem); }
}

@media (orientation: portrait) or (height < 32rem) {
  .tally { column-gap: 0.3rem; padding-inline: 0; }
  .tally > div { display: flex; align-items: center; gap: 0.4rem; }
  dt { font-size: 0.65rem; letter-spacing: 0.06em; }
  dd { font-size: 1.25em; }
  .mistakes { gap: 0.2rem; }
  .cross { width: 1.15rem; height: 1.15rem; font-size: 0.8rem; }
}
