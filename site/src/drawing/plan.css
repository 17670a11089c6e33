.plan { display: block; width: 100% }
text { text-anchor: middle; dominant-baseline: central; font-variant-numeric: tabular-nums }

.flange { fill: var(--steel-light); stroke: var(--steel); stroke-width: 1.5 }
.tube { fill: var(--sheet); stroke: var(--steel); stroke-width: 8 }
.trace { fill: none; stroke: var(--steel); stroke-width: 1; stroke-linejoin: round }
.hub { fill: var(--steel-dark) }
.bolt-number { font-size: 13px; fill: var(--muted-foreground) }

.nut polygon { fill: var(--nut); stroke: var(--edge); stroke-width: 1.5; stroke-linejoin: round; transition: fill .3s }
.nut circle { fill: var(--steel-light); stroke: var(--edge) }

.arc polyline { fill: none; stroke: var(--wrench); stroke-width: 3; stroke-linecap: round; opacity: .5 }
.arc circle { fill: var(--sheet); stroke: var(--wrench); stroke-width: 2 }
.arc text { fill: var(--wrench); font-size: 13px; font-weight: 700 }

.wrench line { stroke: var(--wrench); stroke-width: 5; stroke-linecap: round }
.wrench circle { fill: var(--wrench) }
.wrench text { fill: var(--on-color); font-size: 19px; font-weight: 700 }

@media (prefers-reduced-motion: no-preference) {
  .wrench, .tag { transition: rotate .4s ease-in-out }
}
