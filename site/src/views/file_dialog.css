h2 { outline: none }
.offers { display: grid; gap: 0.7rem }
.offers small { display: block; color: var(--muted-foreground) }
.offers .status { margin-inline-start: 0.6rem; vertical-align: top }
