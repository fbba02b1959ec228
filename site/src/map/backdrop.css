#backdrop { position: absolute; width: 100%; height: 100%; will-change: transform }
.pavement { fill: var(--pavement) }
img { display: block; width: 100%; height: 100% }
