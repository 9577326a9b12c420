.lists { display: grid; grid-template-columns: repeat(auto-fit, minmax(min(14rem, 100%), 1fr)); align-items: start; gap: 1rem; margin-top: 0.4rem }
.lists fieldset { margin: 0 }
.lists legend, h2 { font-size: 0.9rem }
h2 { margin: 0.5rem 0 0.3rem }
.lists label { align-items: center; overflow-wrap: anywhere }
.lists :global(input) { margin-block: 0 }
select { max-width: 14rem }
