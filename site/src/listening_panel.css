@media (width >= 60rem) { .listening { grid-template-columns: 26rem minmax(0, 1fr) } }
.reading { font-size: 1.15em; font-variant-numeric: tabular-nums; word-spacing: .5em }
