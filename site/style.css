@import "stet/look";

/* The palette is worked out as the page is built, so it can't use --binding. */
@palette { color: #8c3b32; gray: warm }

:root {
  --wall: #23393f;
  --chalk: #b4c7c4;
  --linen: #f8f0dd;
  --ink: #33261f;
  --faded-ink: #6b584a;
  --binding: #8c3b32; /* quilt_art.stet has it too, since a saved picture has no style sheet. */
  --thread: #c22f2a;
  --gold: #f0b429;
  --cross: polygon(
    20% 0, 50% 30%, 80% 0, 100% 20%, 70% 50%,
    100% 80%, 80% 100%, 50% 70%, 20% 100%, 0 80%, 30% 50%, 0 20%
  );
  --font-heading: "Iowan Old Style", "Palatino Linotype", Palatino, Georgia, "Liberation Serif", serif;
  --font-sans: var(--font-heading);
  --font-size: 1.08rem;
}

/* The wallpaper is a faint trellis, lit from above the quilt. */
body {
  min-height: 100dvh;
  color: var(--linen);
  background:
    radial-gradient(60rem 44rem at 38% 16rem, #ffe9b81f, transparent) no-repeat,
    repeating-linear-gradient(60deg, #ffffff07 0 2px, transparent 2px 38px),
    repeating-linear-gradient(-60deg, #ffffff07 0 2px, transparent 2px 38px),
    var(--wall);
}

main {
  --secondary: #e9dcbf;
  --accent: #e0d0ad;
  max-width: 80rem;
  margin-inline: auto;
  padding: 0 clamp(0.7rem, 3vw, 2.5rem) 1rem;
  background: none;
  color: inherit;
  outline: none;
}

h1, h2, h3, p { margin: 0; }
h1, h2, h3 { font-weight: 400; letter-spacing: 0; }

/* Some browsers won't paint with patterns that are under `display: none`. */
.fabrics { position: absolute; width: 0; height: 0; }
.swatch { display: block; width: 100%; border-radius: 2px; box-shadow: 0 1px 4px #0004; }

/* The quilt's wall, with a label beside it. */
.room {
  --quilt-height: max(14rem, 100svh - 9rem);
  display: grid;
  grid-template:
    "wall tally" 1fr
    "wall label" minmax(min(29rem, 60svh), max-content)
    "wall ." 0.4fr
    / minmax(0, 1fr) min(24rem, 42%);
  gap: 1rem clamp(1rem, 3vw, 3rem);
  min-height: calc(100svh - 5rem);
}

.room > .wall { grid-area: wall; }
.room > .label { grid-area: label; align-self: start; }

.chapter { margin-block: 2rem 3rem; }
.chapter > h2 { margin-bottom: 0.8rem; font-size: 1.5em; font-style: italic; }

/* A piece of linen with a running stitch round its edge. */
.label {
  position: relative;
  padding: 1.9rem;
  border-radius: 6px;
  outline: 1.5px dashed color-mix(in srgb, var(--binding) 50.2%, transparent);
  outline-offset: -0.6rem;
  background:
    repeating-linear-gradient(#6b584a08 0 1px, transparent 1px 3px),
    repeating-linear-gradient(90deg, #6b584a08 0 1px, transparent 1px 3px),
    var(--linen);
  box-shadow: 0 0.6rem 1.6rem #0006;
  color: var(--ink);
  line-height: 1.4;
}

/* A label that holds a table, with a key to its marks above it. */
.ledger {
  --background: transparent;
  --muted: #f0e5cb;
  --border: #dccdb0;
}

.ledger :is(table, tr, th, td) { background: none; }

.ledger .key {
  display: flex;
  justify-content: center;
  gap: 0.2rem 1.4rem;
  margin: 0 0 0.8rem;
  padding: 0;
  color: var(--faded-ink);
  font-size: 0.85em;
}

.ledger .key li { display: flex; align-items: center; gap: 0.4rem; margin: 0; }

dialog { background: var(--linen); color: var(--ink); }
.label h2, dialog h2 { font-size: 1.7em; font-style: italic; line-height: 1.15; }
dialog.confirm h2 { margin-bottom: 0.5rem; }

/* A friend's name is shown as it was typed, and may be wider than a phone's card. */
bdi { white-space: pre-wrap; overflow-wrap: anywhere; }

.hint { color: var(--faded-ink); font-style: italic; }

.eyebrow {
  color: var(--binding);
  font-size: 0.75rem;
  font-weight: 700;
  letter-spacing: 0.14em;
  text-transform: uppercase;
}

.label button.primary {
  min-height: 2.9rem;
  font-size: 1.05em;
}

button.primary:not(:focus-visible) { outline: 1px dashed #fff9; outline-offset: -5px; }

@media (orientation: portrait) or (height < 32rem) {
  :root { --font-size: 1rem; }
  .label { padding: 1.15rem 1.25rem; outline-offset: -0.4rem; }
  .label h2 { font-size: 1.45em; }
  .label button.primary { padding-inline: 0.5rem; white-space: normal; }
}

/* On a phone that's held sideways, the quilt gets nearly all of the height. */
@media (height < 32rem) {
  .room {
    --quilt-height: max(14rem, 100svh - 4rem);
    grid-template-rows: auto auto 1fr;
    row-gap: 0.3rem;
  }
}

@media (orientation: portrait) {
  .room {
    --quilt-height: max(20rem, 100svh - 24rem);
    grid-template: "tally" "wall" "label" 1fr / minmax(0, 44rem);
    justify-content: center;
    gap: 0.4rem;
    min-height: 0;
  }
}
