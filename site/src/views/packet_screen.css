.desk { width: 100%; max-width: 58rem; margin-inline: auto }
.toolbar { display: flex; flex-wrap: wrap; align-items: center; justify-content: space-between; gap: 0.75rem; margin-bottom: 1.25rem }
.toolbar p { margin: 0 }
.toolbar > :global(.alert) { flex-basis: 100%; margin: 0 }

.paper { --background: white; display: block; background: white; color: var(--foreground); counter-reset: chapter }

@media screen {
  /* On a phone, a table scrolls sideways and keeps its shape. */
  .paper :global(table) { min-width: 42rem }
  .paper { padding: clamp(1rem, 5vw, 3.25rem); border-radius: 4px; box-shadow: 0 0 0 1px #0000000f, 0 6px 28px #10305c24 }
}

header { display: flex; flex-wrap: wrap; align-items: center; justify-content: space-between; gap: 1rem; padding-bottom: 1.25rem; border-bottom: 4px solid var(--blueprint) }
h1 { margin: 0.2rem 0; font-size: 1.75rem; overflow-wrap: anywhere }
.kicker { color: var(--primary-text); font: 700 0.78rem var(--font-code); letter-spacing: 0.12em; text-transform: uppercase }

.stamp {
  padding: 0.35rem 0.9rem;
  border: 4px double;
  border-radius: 6px;
  color: var(--success);
  font: 700 1.1rem var(--font-code);
  letter-spacing: 0.1em;
  text-transform: uppercase;
  rotate: -5deg;
}

.stamp.draft { color: var(--destructive) }

.chapter { margin-top: 2rem; counter-increment: chapter }
.chapter hgroup { margin-bottom: 0.6rem; break-inside: avoid; break-after: avoid }
.chapter hgroup p { max-width: none }
h2::before { content: counter(chapter) ". "; color: var(--primary-text) }

.paper :global(table) { font-size: 0.82rem }
.paper :global(:is(td, th)) { min-width: 0; height: auto; padding-block: 0.3rem; background: white }
.paper :global(#setups td:first-child) { font-family: var(--font-code); font-weight: 700 }
.paper :global(.write-in) { border-left: 1px solid var(--border) }

.paper :global(.rules), .shut-out { font-size: 0.82rem }
.shut-out { margin: 0.5rem 0 0; overflow-wrap: anywhere }

.forbidden { display: grid; grid-template-columns: repeat(auto-fill, minmax(min(19rem, 100%), 1fr)); gap: 0.6rem; margin: 0; padding: 0; font-size: 0.82rem; list-style: none }
.forbidden > li { margin: 0; padding: 0.6rem 0.75rem; border: 1px solid var(--border); border-radius: 6px; break-inside: avoid }
h3 { display: flex; flex-wrap: wrap; align-items: center; gap: 0.25rem 0.5rem; margin: 0 0 0.35rem; font-size: 0.9rem; text-wrap: wrap }

footer { display: grid; grid-template-columns: repeat(3, 1fr); gap: 1.5rem; padding-top: 4rem; break-inside: avoid }
footer span { padding-top: 0.3rem; border-top: 1px solid; font-size: 0.8rem }

@media print {
  .toolbar { display: none }
  .desk { max-width: none }
  .paper :global(table) { font-size: 0.72rem }
}
