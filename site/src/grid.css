.grid-figure { container-type: inline-size; min-width: 0; margin: 0; border: 1px solid var(--border); border-radius: var(--radius); background: var(--card); overflow: hidden }
figcaption { display: flex; flex-wrap: wrap; gap: .25rem 1rem; padding: .6rem .9rem; border-top: 1px solid var(--border); font-size: .85em; color: var(--muted-foreground) }

/* In a column, the zoom buttons fit in the frame's margin, where they cover no mark. */
.grid-figure :global(:has(> button)) { flex-direction: column; right: .25rem; bottom: .25rem }
@container (width < 560px) { figcaption > .end { margin-inline-start: 0 } }

/* Marks and lines are sized in --px, which stays near one pixel at any zoom and on any screen.
   room.stet has the largest --enlarge too. */
.grid-map { --enlarge: 1; --size: calc(var(--enlarge) / var(--zoom)); --px: calc(1px * var(--size)); display: block; width: 100%; --paper: light-dark(#fbfaf3, #171b17); background: var(--paper) }
@container (width < 560px) { .grid-map { --enlarge: 1.4 } }
@container (width < 420px) { .grid-map { --enlarge: 1.8 } }
.steady { transform: scale(var(--size)) }

.lines line { stroke: light-dark(#e1e0d0, #2a302a); stroke-width: var(--px) }
.lines .axis { stroke: light-dark(#b5b5a0, #4a534a) }
.lines text { font-size: calc(11 * var(--px)); fill: var(--muted-foreground) }
.strip { fill: var(--paper); transform: scaleY(var(--size)) }

/* Hides a label while marks are larger than its --fits-at. CSS can't compare two numbers, but it
   holds an opacity between 0 and 1, so this is 1 up to that size, and 0 from a thousandth over. */
.grid-map :global(.needs-room) { opacity: calc(1 + 1000 * (var(--fits-at) - var(--size))) }

.mark-name { font-size: 13px; font-weight: 600; text-anchor: middle; stroke: var(--card); stroke-width: 3.5px; stroke-linejoin: round; paint-order: stroke }
.camp { fill: var(--muted-foreground); pointer-events: none }
