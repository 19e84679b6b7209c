header { display: flex; align-items: center; gap: 2px; height: 4rem; }
h1 { margin-inline-end: auto; font-size: 1.75em; font-style: italic; white-space: nowrap; }

button { color: var(--chalk); font-size: 0.9em; outline-color: var(--linen); }
button:hover, button[aria-pressed="true"] { background: #ffffff18; color: var(--linen); }

@media (width < 58rem) {
  header { height: 3rem; }
  h1 { font-size: min(1.4em, 5.6vw); }
  button { padding-inline: min(0.7rem, 2.6vw); font-size: 1em; }
  button > span { display: none; }
}

.unsaved { margin-bottom: 0.5rem; color: var(--gold); font-size: 0.9em; text-align: center; }
