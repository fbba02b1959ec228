/* Its lists lie one on another, so it's as tall as the tallest. */
.strip { display: grid; flex: none; grid-template-columns: minmax(0, 1fr); border-top: 1px solid var(--border); background: var(--background) }

ul {
  display: flex;
  grid-area: 1 / 1;
  flex-wrap: wrap;
  align-content: center;
  gap: 0 1.1rem;
  min-height: 2.4rem;
  margin: 0;
  padding: 0.2rem 0.75rem;
  font-size: 0.875rem;
  list-style: none;
}

li { display: flex; align-items: baseline; margin: 0; font-weight: 500; line-height: 1.2; overflow-wrap: anywhere }
li.muted { font-weight: 400 }

/* The owner has a line to itself, so the reasons never wrap worse than they do in a room. */
.verdict li:first-child { width: 100% }

/* The padding allows for a font in which another reason is a little wider. */
.room { visibility: hidden }
.room li::before { content: attr(data-words); padding-inline-end: 0.5em }
