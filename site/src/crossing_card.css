.crossing-card { --gap: .35rem }
.crossing-card > .row { align-items: start }
h3 { margin-top: .5rem }
