.river { fill: var(--river) }
.woods { fill: var(--woods) }
.tree { fill: var(--tree) }
.grass { fill: var(--grass) }
.gravel { fill: var(--gravel); stroke: var(--hachure) }
.field { fill: var(--field) }
.ruler { fill: var(--sheet) }
.repeated { fill: var(--query); opacity: 0.13 }

.ripple { fill: none; stroke: var(--ripple); stroke-width: 1.5; stroke-linecap: round }
.furrow { stroke: var(--furrow); stroke-width: 5 }
.hachure { stroke: var(--hachure); opacity: 0.55 }
.tick { stroke: var(--muted-foreground) }
.rule { stroke: var(--border) }
.jump { stroke: var(--query); stroke-dasharray: 7 3 1 3 }

text { font-size: 11.5px; font-variant-numeric: tabular-nums; fill: var(--ink) }
.station, .distance, .reach { text-anchor: middle }
.distance { fill: var(--muted-foreground) }
.reach { font-size: 9.5px; font-weight: 600; letter-spacing: 0.1em; opacity: 0.7 }
.equation { fill: var(--query); font-weight: 700 }
.back { text-anchor: end }
