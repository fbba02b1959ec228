.marked, .dot path, .crosshair path, .tape path { fill: none; stroke: #1552d6; vector-effect: non-scaling-stroke }
.marked { stroke-width: 2px; stroke-linejoin: round }
.box { fill: #1552d61c; stroke-width: 1px }

.dot { --size: 12px; stroke-linecap: round }
.dot.faint { --size: 8px }
.dot path:first-child { stroke-width: var(--size) }
.dot path:last-child { stroke: #fff; stroke-width: calc(var(--size) - 4px) }

.crosshair path { stroke-width: 2px }
.tape path { stroke: #c2185b; stroke-width: 2.5px }
:is(.crosshair, .tape) path:first-child { stroke: #fff; stroke-width: 5px }

.length {
  fill: #0f3c9e;
  stroke: #fff;
  stroke-width: 0.3em;
  stroke-linejoin: round;
  paint-order: stroke;
  font-weight: 600;
  text-anchor: middle;
}
