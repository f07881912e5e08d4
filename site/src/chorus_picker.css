.choruses { display: flex; gap: .375rem; overflow-x: auto; padding: 3px; margin: -3px; scrollbar-width: thin }
@media (width >= 60rem) { .choruses { flex-wrap: wrap; max-height: 8.5rem } }
button { flex: none; flex-direction: column; gap: .25rem; height: auto; padding: .4rem .65rem; border: 1px solid var(--border); background: var(--card); font-variant-numeric: tabular-nums }
button:hover { border-color: var(--input) }
button[aria-pressed=true] { border-color: var(--primary); background: var(--selected); color: var(--primary-text) }
.heard-by { display: flex; gap: 2px }
i { width: 7px; height: 7px; border-radius: 1px; background: var(--border) }
i.heard { background: var(--post) }
