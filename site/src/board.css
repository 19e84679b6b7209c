.board { animation: appear 300ms; }

.board.gathering {
  opacity: 0;
  transition: opacity 180ms 250ms;
}

.board :global(.patch) {
  --in-pile: translate(var(--to-middle-x), var(--to-middle-y)) rotate(var(--tilt)) scale(0.8);
  transform-origin: 60px 60px;
  transition: transform 380ms cubic-bezier(0.5, -0.2, 0.5, 1);
  animation: spread 420ms var(--wait) cubic-bezier(0.2, 0.8, 0.3, 1) backwards;
}

.gathering :global(.patch) { transform: var(--in-pile); }
.gathering :is(.mark, .color-names) { display: none; }

.color-names {
  position: absolute;
  top: -0.45em;
  left: 0;
  padding-inline: 0.3em;
  border-radius: 2px;
  background: var(--ink);
  color: #fff;
  font: clamp(min(0.6rem, 22cqw), 9cqw, 0.85rem) / 1.2 system-ui, sans-serif;
  white-space: nowrap;
  animation: appear 200ms 450ms backwards;
}

@container (width < 6rem) {
  .ending { display: none; }
}

.board :global(.spot:has(.mark)) { z-index: 1; }

.mark {
  position: absolute;
  inset: 0;
  border-radius: 2px;
  color: var(--ink);
  animation: appear 400ms 450ms backwards;
}

.mark-heirloom { --ribbon: var(--linen); }
.mark-newest { --ribbon: var(--gold); }
.mark-mistaken { --ribbon: var(--thread); color: #fff; }

.mark-newest,
.mark-mistaken {
  outline: 2px dashed #fff;
  outline-offset: 2px;
  box-shadow: 0 0 0 7px var(--ribbon), 0 0.3rem 1.4rem 9px #000a;
  animation: tie 300ms ease-out;
}

/* The rest of the quilt dims for a moment, to lead the eye to the answer. */
.board:has(.mark-mistaken) :global(.spot:not(:has(.mark))) { animation: dim 2.4s; }

.mark > span {
  position: absolute;
  top: 100%;
  left: 50%;
  translate: -50% -30%;
  rotate: -2deg;
  padding: 0.05em 0.7em;
  border-radius: 3px;
  background: var(--ribbon);
  box-shadow: 0 2px 5px #0006;
  font: italic 600 clamp(0.85rem, 1.6vw, 1.2rem) / 1.4 var(--font-heading);
  white-space: nowrap;
}

@keyframes appear { from { opacity: 0; } }
@keyframes spread { from { transform: var(--in-pile); } }
@keyframes dim { 10%, 60% { background: #23393fa0; } }
@keyframes tie { from { opacity: 0; scale: 1.18; } }

@media (prefers-reduced-motion: reduce) {
  .board :global(.patch),
  .mark {
    transform: none;
    animation: none;
  }
}
