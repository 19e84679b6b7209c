.gallery { width: min(50rem, 100vw - 1.5rem); max-width: none; }
header { display: flex; align-items: center; justify-content: space-between; }

nav {
  display: grid;
  grid-template: "newer page older" / 1fr auto 1fr;
  align-items: center;
  outline: none;
}

nav p { grid-area: page; }
.newer { grid-area: newer; justify-self: start; }
.older { grid-area: older; justify-self: end; }

ul {
  display: grid;
  grid-template-columns: repeat(auto-fill, minmax(min(10rem, 40%), 1fr));
  gap: 0.6rem;
  margin: 0;
  padding: 0;
  list-style: none;
}

li { margin: 0; }
li button { display: grid; gap: 0; width: 100%; padding: 0.5rem; border-radius: 6px; text-align: center; }
li button:hover { background: color-mix(in srgb, var(--binding) 9.4%, transparent); }
.thumbnail { width: 100%; height: auto; aspect-ratio: 1; margin-bottom: 0.3rem; }
