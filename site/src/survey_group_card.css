.group-card { --gap: .35rem }
.group-card > .row { align-items: start }
