.sketch { display: block; width: 100%; border: 1px solid var(--border); border-radius: var(--radius); background: var(--card) }
.rule { stroke: var(--border); stroke-width: .75 }
.song { fill: var(--success-mark); opacity: .1 }
.group { fill: var(--success-mark); stroke: var(--card); stroke-width: 2 }
.post { fill: var(--post); stroke: var(--post); stroke-width: 1.5 }
