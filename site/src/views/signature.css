.signature { display: flex; flex-wrap: wrap; align-items: center; gap: 0.5rem 1rem; padding: 0.75rem 1rem; border-radius: var(--radius); background: var(--secondary) }
.signature[data-progress="signed"] { background: var(--success-soft) }
.owner { display: flex; align-items: center; gap: 0.6rem }
.owner :global(input) { width: 8.5rem }
p { flex: 1 1 100%; max-width: none; margin: 0; font-size: 0.85rem }
