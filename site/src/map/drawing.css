.site { fill: var(--pavement); stroke: #a9a79e; stroke-width: 2px; vector-effect: non-scaling-stroke }
.grid-line { fill: none; stroke: #cfcdc4; stroke-width: 3 }

.turf { fill: var(--owner) }
.stripe { fill: #fff; opacity: 0.13 }

/* The patches that an obstacle takes up stick out a little from under its drawing. */
.taken { fill: #4d5b38; opacity: 0.7 }

/* The hatching is faded as a whole, or it would be darker where its fill and stroke overlap. */
.bank { opacity: 0.28 }
.hatch { fill: #15240f }
.soil { fill: #7d5538 }
.chips { fill: none; stroke: #ab7f58; stroke-width: 2.5; stroke-linecap: round }

.thing { fill-rule: evenodd; stroke-linecap: round; stroke-linejoin: round }
.body { fill: var(--body); stroke: var(--body) }
.halo { fill: none; stroke: #fff; opacity: 0.6 }
.tree .halo { stroke: #17501f; opacity: 0.3 }

.building { --body: #59616d }
.pond { --body: #7fc0e3 }
.fence { --body: #3c352e }
.sign { --body: #2c3a67 }
.tree { --body: #452c18 }
.post { --body: #23272d }
.trailer { --body: #2f3a33 }

.running-gear, .arrow { fill: none; stroke: #2f3a33; stroke-width: 8 }
.arrow { stroke: #fff }

.caption {
  fill: #fff;
  stroke: #3d444e;
  stroke-width: 0.25em;
  stroke-linejoin: round;
  paint-order: stroke;
  font-weight: 600;
  text-anchor: middle;
  dominant-baseline: central;
}
