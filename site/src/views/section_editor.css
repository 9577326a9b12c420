.editor { display: grid; grid-template-columns: minmax(0, 1fr); gap: 1.5rem }
.editor > :global(*) { max-width: none; margin-block: 0 }

header { display: flex; align-items: center; gap: 0.75rem }
header > :global(.tag) { zoom: 1.4 }
header > button { flex: none }
h1 { flex: 1; margin: 0; font-size: 1.6rem; overflow-wrap: anywhere }
