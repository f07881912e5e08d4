@media (width >= 60rem) { .map-panel { grid-template-columns: minmax(0, 1fr) 25rem } }
.beside-map { --gap: 1.25rem }
.stats { grid-template-columns: repeat(3, 1fr) }
