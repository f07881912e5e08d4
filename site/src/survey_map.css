.confirmed { fill: var(--success-mark); stroke: var(--card); stroke-width: 1.5px }
.heard-once { fill: var(--card); stroke: light-dark(#b45309, #fbbf24); stroke-width: 2px }
.not-heard { stroke: var(--foreground); stroke-width: 2.5px; stroke-linecap: round }
.post-shape { fill: light-dark(#1d63d8, #6cabfb); stroke: var(--card); stroke-width: 2px; paint-order: stroke }
.camp { fill: var(--muted-foreground) }

.survey-group { cursor: pointer; outline: none }
.halo { fill: transparent; stroke: transparent; stroke-width: 6px }  /* wide, for a thumb */
.survey-group:hover .halo { stroke: var(--input); stroke-width: 2px }
.survey-group:focus-visible .halo { stroke: var(--ring) }
.picked-ring { fill: none; stroke: var(--foreground); stroke-width: 2px }

.placement-shape { fill: light-dark(#a21caf, #e879f9); stroke: var(--card); stroke-width: 1px }
.tie { stroke: light-dark(#a21caf, #e879f9); stroke-width: calc(1.5 * var(--px, 1px)) }
.survey-post, .picked, .placement, .tie, .caption { pointer-events: none }

.caption { font-size: 13px; font-weight: 600; fill: var(--foreground); stroke: var(--card); stroke-width: 3.5px; stroke-linejoin: round; paint-order: stroke }
.caption text { dominant-baseline: central }
.of-date { fill: light-dark(#a21caf, #e879f9) }
.of-post { fill: light-dark(#1d63d8, #6cabfb); font-weight: 400 }

.key { display: inline-flex; align-items: center; gap: .3em; white-space: nowrap; vertical-align: top }
.key svg { flex: none; width: 1.3em; height: 1.3em }
