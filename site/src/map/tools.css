.tools { display: flex; flex: none; flex-direction: column; gap: 2px; padding: 0.4rem; overflow: auto; border-inline-end: 1px solid var(--border) }

button {
  display: grid;
  flex: none;
  justify-items: center;
  gap: 2px;
  width: 3.6rem;
  padding: 0.35rem 0;
  border-radius: var(--radius);
  font-size: 0.7rem;
  line-height: 1.2;
}

button :global(svg) { width: 1.2rem; height: 1.2rem }
button:hover { background: var(--muted) }
button[aria-pressed="true"] { background: var(--primary); color: var(--primary-foreground) }

@media (max-width: 860px) {
  .tools { flex-direction: row; border-inline-end: 0 }
}
