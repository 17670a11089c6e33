svg { display: block; flex: none; width: 100% }

.steel { fill: var(--tube) }
.cable, .frame { fill: none; stroke: var(--steel-dark); stroke-linecap: round }
.cable { stroke-width: 1.5 }
.frame { stroke-width: 3 }
.wheel { fill: var(--sheet); stroke: var(--steel-dark); stroke-width: 2 }
.cabin { fill: #d8342b }
.window { fill: light-dark(#1f2c3d, #ffe2a1) }

.mountain { fill: light-dark(#93a9c9, #2a3957) }
.snow { fill: light-dark(#fff, #9fb0cc) }
.slope { fill: light-dark(#cfa785, #3a2f30) }
.ground { fill: light-dark(#8d6e55, #241f22) }
.footing { fill: light-dark(#d5d3cc, #59606b) }
.door { fill: light-dark(#4b3226, #ffd27a) }

.house { fill: light-dark(#c4643c, #6b3a2a) }
.house:is([data-paint="1"], [data-paint="4"]) { fill: light-dark(#dd8452, #80492f) }
.house[data-paint="2"] { fill: light-dark(#f0cf6a, #7d6a35) }
.house[data-paint="6"] { fill: light-dark(#5fb0b0, #2f5c60) }
