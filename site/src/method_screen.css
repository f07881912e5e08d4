ol { --gap: .5rem }
p + h2, ul + h2, ol + h2, :global(svg) + h2 { margin-top: .75rem }
