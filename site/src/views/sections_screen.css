.sections { display: grid; grid-template-columns: 13.5rem minmax(0, 1fr); align-items: start; gap: 2rem }
.sheet { display: grid; grid-template-columns: minmax(0, 1fr); align-items: start; gap: 2rem }

@media (min-width: 78rem) {
  .sheet { grid-template-columns: minmax(0, 1fr) 23rem }
  .sheet > :global(aside), nav { position: sticky; top: 4.5rem }
}

nav { display: grid; grid-template-columns: minmax(0, 1fr); gap: 2px }
h2 { margin: 0.9rem 0.5rem 0.2rem; color: var(--muted-foreground); font-size: 0.8rem }
nav > small { padding: 0.3rem 0.5rem; color: var(--muted-foreground) }
button { justify-self: start; color: var(--primary-text) }

a { display: flex; align-items: center; gap: 0.6rem; padding: 0.4rem 0.5rem; border-radius: var(--radius); color: inherit; text-decoration: none }
a:hover { background: var(--secondary) }
a[aria-current] { background: var(--selected); font-weight: 600 }
.mark { display: grid; place-items: center; width: 1.5rem; height: 1.5rem }
.title { flex: 1; overflow: hidden; text-overflow: ellipsis; white-space: nowrap }

/* On a narrow screen, the list wraps above the form. */
@media (max-width: 50rem) {
  .sections { grid-template-columns: minmax(0, 1fr); gap: 1.25rem }
  nav { display: flex; flex-wrap: wrap; align-items: center; gap: 0.3rem; font-size: 0.85rem }
  a { gap: 0.35rem; max-width: 100%; padding: 0.25rem 0.45rem 0.25rem 0.25rem; border: 1px solid var(--border) }
  h2, .mark.success { display: none }
}
