.crossing { cursor: pointer; outline: none }
.dot { fill: var(--card); stroke: var(--muted-foreground); stroke-width: 1.5px }
.supported .dot { fill: var(--success-mark); stroke: var(--card) }
.halo { fill: transparent; stroke-width: 2px }
.crossing:hover .halo { stroke: var(--input) }
.crossing.chosen .halo { stroke: var(--foreground) }
.crossing:focus-visible .halo { stroke: var(--ring); stroke-width: 3px }
.group, .ring { pointer-events: none }
.ring { fill: var(--success-mark); fill-opacity: .1; stroke: var(--primary); stroke-width: calc(1.5 * var(--px)) }
.group line { stroke: var(--primary); stroke-width: 1.5px }
.tag { fill: var(--primary) }
.group text { font-size: 12px; font-weight: 700; text-anchor: middle; dominant-baseline: central; fill: var(--primary-foreground) }

.key::before { content: ""; display: inline-block; box-sizing: border-box; width: .75em; height: .75em; margin-inline-end: .4em; border: 1.5px solid; border-radius: 50% }
.key.supported::before { border: 0; background: var(--success-mark) }
.key.ringed::before { width: 1.2em; height: 1.2em; vertical-align: middle; border-color: var(--primary); background: color-mix(in srgb, var(--success-mark) 10%, transparent) }
