.ray { stroke: var(--post); stroke-width: calc(2 * var(--px)); pointer-events: none }
.ray.faint { stroke-width: var(--px); opacity: .45 }

.post { fill: var(--post); pointer-events: none }
.post rect { stroke: var(--card); stroke-width: 2px }
