@media (width >= 60rem) { .survey-panel { grid-template-columns: minmax(0, 1fr) 25rem } }
.stats { grid-template-columns: repeat(3, 1fr) }
#survey-map { scroll-margin-block: 5rem }
