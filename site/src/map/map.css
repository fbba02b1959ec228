.map { display: flex; flex-direction: column; min-width: 0; min-height: 0; background: var(--muted) }
.frame { position: relative; flex: 1 }
#map { position: absolute; width: 100%; height: 100%; outline: none; touch-action: none; user-select: none }
