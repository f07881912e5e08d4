/* These are pressed in a hurry, with a wet thumb. */
.report :global(input), .report button { min-height: 2.75rem; font-size: 1rem }
.report > .primary { width: 100% }
.began { align-items: start }
.just-now { margin-top: calc(1lh + .25rem) }
.direction { align-items: center }
