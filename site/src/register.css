.register {
  --background: transparent;
  --muted: #f0e5cb;
  --border: #dccdb0;
}

.register :global(:is(table, tr, th, td)) { background: none; }

.owner { display: grid; grid-template-columns: 2.8rem 1fr; align-items: center; gap: 0.8rem; }
.owner small { display: block; color: var(--faded-ink); font-weight: 400; }

.key {
  display: flex;
  flex-wrap: wrap;
  justify-content: center;
  gap: 0.2rem 1.4rem;
  margin: 0 0 0.8rem;
  padding: 0;
  color: var(--faded-ink);
  font-size: 0.85em;
}

.key li { display: flex; align-items: center; gap: 0.4rem; margin: 0; }
.key .stitch { width: 0.8rem; }

.lifeline {
  display: grid;
  grid-auto-flow: column;
  grid-auto-columns: minmax(0, 1fr);
  place-items: center;
  width: min(22rem, 45vw);
}

/* The gaps between stitches shrink with them, or in a long game they'd take all of the room. */
.stitch { width: max(100% - 3px, 70%); }
.stitch-familiar { height: 4px; border-radius: 2px; background: #24479a; }
.stitch-doubted { height: 2px; background: #a8977c; }
.stitch-found, .stitch-missed, .stitch-mistaken { flex: none; width: 0.8rem; height: 0.8rem; }
.stitch-found, .stitch-missed { border: 2px solid #b57c00; border-radius: 50%; }
.stitch-found { background: var(--gold); }
.stitch-mistaken { background: var(--thread); clip-path: var(--cross); }

@media (width >= 75rem) {
  .owner small { white-space: nowrap; }
}
