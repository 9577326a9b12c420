.buttons { display: flex; gap: 0.5rem; margin-inline-start: auto }
button { min-width: 5rem }
