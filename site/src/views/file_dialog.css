h2 { outline: none }
.offers { display: grid; gap: 0.7rem }
.offers, p { overflow-wrap: anywhere }
.offers small { display: block; color: var(--muted-foreground) }
.offers .status { margin-inline-start: 0.6rem; vertical-align: top }
.alert { display: grid; gap: 0.25rem }
.alert p { margin: 0 }
