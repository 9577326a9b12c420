.team { --gap: 1.5rem; max-width: 52rem }
.card { --gap: 0.6rem }
