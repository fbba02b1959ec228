#fits { display: grid; gap: 0.15rem; margin: 0; padding: 0; list-style: none }
#fits li { margin: 0 }
.too_wide { color: var(--destructive) }
