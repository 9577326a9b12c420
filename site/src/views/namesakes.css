.alert { display: flex; flex-wrap: wrap; align-items: center; gap: 0.5rem 1rem; max-width: none }
p { flex: 1 1 18rem; min-width: 0; margin: 0; overflow-wrap: anywhere }
