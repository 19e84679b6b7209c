.scoreboard :global(:is(th, td):last-child) { width: 60%; }
.scoreboard :global(tr):has(.own) { font-weight: 700; }

/* Every row has the same columns, so rounds line up even where a long game wraps. */
.stitches { display: grid; grid-template-columns: repeat(auto-fill, 0.8rem); gap: 0.25rem; }

/* They differ in shape, and are painted in the text's color, which a high-contrast theme keeps. */
.found, .missed { box-sizing: border-box; width: 0.8rem; height: 0.8rem; border: 0.4rem solid; }
.found { border-radius: 50%; color: #b57c00; scale: 0.75; }
.missed { color: var(--thread); clip-path: var(--cross); }

/* On a phone, the stitches go under the rest of their row. */
@media (width < 40rem) {
  .scoreboard :global(:is(table, thead, tbody)) { display: block; }

  .scoreboard :global(tr) {
    display: grid;
    grid-template-columns: 3rem minmax(0, 1fr) 3rem;
    gap: 0.3rem;
    padding-block: 0.5rem;
    border-bottom: 1px solid var(--border);
  }

  .scoreboard :global(:is(th, td)) { height: auto; padding: 0; border: 0; box-shadow: none; }
  .scoreboard :global(:is(th, td):first-child) { text-align: start; }
  .scoreboard :global(:is(th, td):last-child) { grid-column: 1 / -1; width: auto; }
  .scoreboard :global(th:last-child) { display: none; }
}
