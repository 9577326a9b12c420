.tag {
  display: inline-grid;
  place-items: center;
  flex: none;
  width: 1.5rem;
  height: 1.5rem;
  border-radius: 5px;
  background: var(--piece);
  color: #0b1b33;
  font: 700 0.85rem/1 var(--font-code);
  print-color-adjust: exact;
}

.tag :global(svg) { width: 0.95rem; height: 0.95rem }

.tags { display: inline-flex; gap: 3px; vertical-align: middle }

.problems, .rules { display: grid; gap: 0.15rem; margin: 0; padding: 0; list-style: none; overflow-wrap: anywhere }
.problems li, .rules li { margin: 0; padding: 0 }
.problems b { color: var(--destructive); font-weight: 600 }
