@media (width >= 60rem) { .plan { grid-template-columns: minmax(0, 4fr) minmax(0, 3fr) } }
