.failures { display: grid; gap: 0.5rem; margin: 0; padding: 0; list-style: none }

.failure {
  position: relative;
  display: grid;
  gap: 0.35rem;
  margin: 0;
  padding: 0.7rem 0.85rem;
  border: 1px solid var(--border);
  border-radius: var(--radius);
  background: var(--card);
}

header { display: flex; flex-wrap: wrap; align-items: center; gap: 0.25rem 0.6rem }
h3 { flex-basis: 100%; margin: 0; font-size: 1rem; overflow-wrap: anywhere }
small { color: var(--muted-foreground); white-space: nowrap }

/* The name's button covers the whole card. */
h3 button { position: static; padding: 0; background: none; font: inherit; text-align: start; text-wrap: wrap }
h3 button::after { position: absolute; inset: 0; content: "" }
.failure:hover { background: var(--muted) }
.failure.shown { border-color: var(--destructive) }
