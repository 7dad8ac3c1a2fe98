svg { display: block; width: 100%; border-radius: 6px; print-color-adjust: exact }

.earth { fill: var(--earth) }
.water { fill: var(--river) }
.turf { fill: none; stroke: var(--hachure); stroke-width: 3; stroke-linejoin: round }
.road { stroke: var(--muted-foreground); stroke-width: 3; stroke-linecap: round }

.landside { transform: translateX(320px) scaleX(-1) }
.hollow { fill: light-dark(#3b2d1c, #0b0a07) }
.slipped { fill: light-dark(#b08d57, #7a6540); stroke: light-dark(#5f4722, #c9b283); stroke-linejoin: round }
.puddle { fill: light-dark(#3f86b5, #6cb2e0) }
.through { fill: none; stroke: var(--tone); stroke-width: 3; stroke-dasharray: 6 4 }

text { fill: var(--ink) }
.number { font-size: 12px; font-weight: 700 }
.side { font-size: 9px; font-weight: 600; letter-spacing: 0.1em; opacity: 0.7 }
