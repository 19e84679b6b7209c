.wall {
  display: grid;
  place-items: center;
  padding: 2.4rem 0.6rem 0.5rem;
}

/* The screen that draws a wall says how tall the quilt may be. */
.hanging {
  position: relative;
  width: min(100%, var(--quilt-height) * var(--shape));
  aspect-ratio: var(--shape);
  outline: none;
}

.hanging > :global(svg) {
  position: relative;
  display: block;
  width: 100%;
  border-radius: 2%;
  box-shadow: 0 0.2rem 0.4rem #0005, 0 1.4rem 2.6rem #0007;
}

.rod {
  position: absolute;
  inset: -1.9rem 5% auto;
  display: flex;
  justify-content: space-between;
}

.rod::before {
  content: "";
  position: absolute;
  inset: 0.2rem calc(-5.5% - 1rem) auto;
  height: 0.8rem;
  border-radius: 1rem;
  background: linear-gradient(#c99a62, #94622f 45%, #56351a);
  box-shadow: 0 0.4rem 0.5rem #0006;
}

.rod span {
  position: relative;
  width: 5%;
  height: 2.1rem;
  border-radius: 0.25rem 0.25rem 0 0;
  background: linear-gradient(var(--binding), #ab5347 18%, #6f2c25 55%, var(--binding));
}

.spot {
  all: unset;
  position: absolute;
  container-type: inline-size;
  border-radius: 2px;
  cursor: pointer;
  touch-action: manipulation;
  -webkit-tap-highlight-color: transparent;
  transition: box-shadow 150ms;
}

.spot[aria-disabled="true"] { cursor: default; }
.spot[aria-pressed="true"] { box-shadow: 0 0 0 5px var(--ink), 0 0 0 8px var(--linen); }

.spot:focus-visible {
  z-index: 2;
  outline: 3px solid #fff;
  outline-offset: 4px;
  box-shadow: 0 0 0 4px var(--ink), 0 0 0 10px var(--ink);
}

@media (hover: hover) {
  .spot:hover:not([aria-disabled="true"], [aria-pressed="true"], :focus-visible) {
    box-shadow: 0 0 0 5px var(--linen), 0 0.5rem 1.2rem 4px #0008;
  }
}

@media (height < 32rem) {
  .wall { align-items: start; padding: 0; }
  .rod { display: none; }
}
