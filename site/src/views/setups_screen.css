.workshop { display: grid; grid-template-columns: minmax(0, 3fr) minmax(0, 2fr); align-items: start; gap: 2rem }
.findings { display: grid; gap: 1.75rem }

@media (max-width: 60rem) {
  .workshop { grid-template-columns: minmax(0, 1fr) }
}

/* The bench stays in sight while someone picks from the map beside it. */
@media (min-width: 60.01rem) {
  .workshop > :global(#bench) { position: sticky; top: 4rem }
}
