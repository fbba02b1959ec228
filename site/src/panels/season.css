.season { display: grid; gap: 0.35rem; padding: 1rem 1rem 0.5rem }
.season p { margin: 0 }

h2 {
  margin: 0;
  color: var(--muted-foreground);
  font-size: 0.75rem;
  letter-spacing: 0.06em;
  text-transform: uppercase;
}

#total { font-size: 2.1rem; font-weight: 700; line-height: 1.1; font-variant-numeric: tabular-nums }
#by-hand { color: var(--foreground) }

.split-bar { display: flex; height: 0.7rem; overflow: hidden; border-radius: 1rem; background: var(--muted) }
.split-bar span { background: var(--owner); transition: flex-grow 0.2s }
