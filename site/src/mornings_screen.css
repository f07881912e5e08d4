.mornings { display: grid; grid-template-columns: repeat(auto-fill, minmax(min(100%, 21rem), 1fr)); gap: 1rem; padding: 0; list-style: none }
.mornings > li { position: relative; display: flex; align-items: start; gap: 1rem; margin: 0 }
.mornings > li:hover, .mornings > .today { border-color: var(--primary) }
.summary { flex: 1; display: grid; gap: .2rem; min-width: 0 }
.summary p { margin: 0 }

/* The whole of a morning's card is its link. */
.summary a { font: 600 1.2rem var(--font-heading); color: inherit; text-decoration: none; overflow-wrap: anywhere }
.summary a::after { content: ""; position: absolute; inset: 0 }

.day { flex: none; display: grid; width: 3.5rem; padding-block: .4rem; border-radius: var(--radius); background: var(--secondary); text-align: center; font-size: .85em }
.day b { font: 600 1.6rem/1.1 var(--font-heading) }
.today .day { background: var(--primary); color: var(--primary-foreground) }
