.circuits { container-type: inline-size; display: grid; gap: 0.5rem; outline: none }
.circuits:empty { display: none }
.circuit { display: grid; grid-template-columns: minmax(0, 3fr) 2.6rem minmax(0, 2fr) 6.6rem 4.8rem auto; align-items: end; gap: 0.5rem }
label, label :global(input), select { min-width: 0 }
select { width: 100% }
.motor { display: grid; grid-template-columns: none; justify-items: center }
.motor input { margin-block: 0.6rem }
.add { justify-self: start; align-self: start }

/* The first row's labels head the columns. */
@container (min-width: 32.01rem) {
  .circuit + .circuit label > span:first-child { display: none }
}

@container (max-width: 32rem) {
  .circuit {
    grid-template-columns: minmax(0, 1fr) 6.6rem 2.4rem 2.4rem;
    padding-bottom: 0.75rem;
    border-bottom: 1px solid var(--border);
  }

  .device { grid-column: span 2 }
  .breaker { grid-column: span 2 }
  .circuit > button { grid-area: 1 / 4 }
}
