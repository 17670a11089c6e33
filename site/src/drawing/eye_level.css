.eye-level { display: block; width: 100% }
text { text-anchor: middle; dominant-baseline: central; font-variant-numeric: tabular-nums }

.flange { fill: var(--steel-light); stroke: var(--steel) }
.rim { fill: color-mix(in srgb, var(--steel) 55%, var(--sheet)); stroke: var(--steel) }
.tube { fill: color-mix(in srgb, var(--steel) 45%, var(--sheet)); fill-opacity: .82; stroke: var(--steel) }
.shine { fill: var(--sheet); opacity: .35 }

.nut path { fill: var(--nut); stroke: var(--edge); stroke-linejoin: round }
.nut .facets { fill: none; stroke: color-mix(in srgb, var(--edge), var(--sheet) 30%) }
.nut .stud { fill: var(--steel-light) }
.nut .washer { fill: var(--steel); opacity: .5 }
.nut[data-wrench] { --nut: var(--wrench); --edge: color-mix(in srgb, var(--wrench), black 30%) }
.nut[data-wrench] .washer { fill: var(--wrench); scale: 1.3 }

.bolt-number { font-size: 11px; fill: var(--foreground) }
.bolt-number.own { font-size: 14px; font-weight: 800 }

.partner path { fill: var(--wrench); stroke: var(--sheet); stroke-width: 1.5 }
.partner text { fill: var(--on-color); font-size: 12px; font-weight: 700 }

.footpath { fill: none; stroke: var(--wrench); stroke-width: 3; stroke-linecap: round; stroke-linejoin: round }
.footpath polyline { stroke-dasharray: 1 7 }
