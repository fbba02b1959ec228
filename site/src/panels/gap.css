#fits { display: grid; gap: 0.15rem; margin: 0; padding: 0; list-style: none }
#fits li { margin: 0 }
.too_wide { color: var(--destructive) }

.setting { display: grid; grid-template-columns: 6.5rem 1fr; gap: 0.75rem; align-items: end }
.setting :global(label) { gap: 0.15rem; margin: 0; font-size: 0.8rem }
.setting :global(input) { width: 100%; min-width: 0 }
