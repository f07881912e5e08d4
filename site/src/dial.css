.dial { width: 100%; cursor: crosshair; user-select: none }
.face { fill: var(--muted); stroke: var(--input) }
line { stroke: var(--input) }
text { font-size: 12px; text-anchor: middle; dominant-baseline: central; fill: var(--muted-foreground) }
.cardinal { font-size: 17px; font-weight: 700; fill: var(--foreground) }
.needle { fill: var(--post, var(--primary)) }
.pivot { fill: var(--card); stroke: var(--input) }
