aside { overflow: clip; border: 1px solid var(--border); border-radius: 12px; background: var(--card) }
.stack { padding: 1rem }
.conflict { display: grid; gap: 0.3rem; padding-top: 0.75rem; border-top: 1px solid var(--border) }
h2, p { margin: 0 }
h3 { display: flex; flex-wrap: wrap; align-items: center; gap: 0.25rem 0.5rem; margin: 0; font-size: 0.9rem; text-wrap: wrap }
