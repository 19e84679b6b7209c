.owner { display: grid; grid-template-columns: 2.8rem 1fr; align-items: center; gap: 0.8rem; }
.owner small { display: block; color: var(--faded-ink); font-weight: 400; }

.key { flex-wrap: wrap; }
.key .stitch { width: 0.8rem; }

.lifeline {
  display: grid;
  grid-auto-flow: column;
  grid-auto-columns: minmax(0, 1fr);
  place-items: center;
  width: min(22rem, 45vw);
}

/* The gaps between stitches shrink with them, or in a long game they'd take all of the room. */
.stitch { width: max(100% - 3px, 70%); }
.stitch-familiar { height: 4px; border-radius: 2px; background: #24479a; }
.stitch-doubted { height: 2px; background: #a8977c; }
.stitch-found, .stitch-missed, .stitch-mistaken { flex: none; width: 0.8rem; height: 0.8rem; }
.stitch-found, .stitch-missed { border: 2px solid #b57c00; border-radius: 50%; }
.stitch-found { background: var(--gold); }
.stitch-mistaken { background: var(--thread); clip-path: var(--cross); }

@media (width >= 75rem) {
  .owner small { white-space: nowrap; }
}
