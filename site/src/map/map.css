.map { display: flex; flex-direction: column; min-width: 0; min-height: 0; background: var(--muted) }
.frame { --pavement: #dedcd5; position: relative; flex: 1 }
#map { position: absolute; width: 100%; height: 100%; outline: none; touch-action: none; user-select: none }
#map:focus-visible { outline: 2px solid #1552d6; outline-offset: -2px }
#map.drawing { cursor: crosshair }
#map.panning { cursor: grab }

/* The backdrop has the pavement then, under the picture. */
#map.tracing { --pavement: none }

/* The map works out for itself what's under the pointer, and its shapes come and go during a drag. */
#map :global(*) { pointer-events: none }

/* It lies over the map, and only while the keyboard is in use there. */
#map-keys { display: none; position: absolute; inset: auto 8rem 0.4rem 0.75rem; margin: 0; color: var(--muted-foreground); font-size: 0.8rem; pointer-events: none }
#map:focus-visible + #map-keys { display: block }

/* Its height is fixed, or the map would shift under the pointer as the words change. */
.guidance { display: flex; flex: none; align-items: center; justify-content: center; gap: 0.5rem; height: 3rem; padding: 0.4rem 0.5rem 0; line-height: 1.2; text-align: center }

/* The buttons stay at the end, so that they hold still as the pointer leaves the map for them. */
.guidance p { margin: 0 auto }
.guidance button { flex: none }

#price { padding: 0.4rem 0.9rem; border-radius: 1.2rem; background: #4a4f49; color: #fff }
#price.costs { background: #a8291f }
#price.saves { background: #226b30 }

/* The frame gives way, so that the strip is on the screen along with the bars above the map. */
@media (max-width: 860px) {
  .map { max-height: min(70dvh, 100dvh - 14rem) }
  .frame { flex: 0 1 auto; height: calc(100vw - 3.4rem) }
}

/* A phone on its side has room for the strip only beside the frame. */
@media (max-width: 860px) and (max-height: 480px) and (orientation: landscape) {
  .map { display: grid; grid-template: auto 1fr / 1fr 1fr; min-height: calc(100dvh - 10.5rem); max-height: none }
  .frame { height: auto }
  .map > :global(.strip) { grid-area: 1 / 2 / 3; border-top: 0 }
}
