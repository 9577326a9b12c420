.panel {
  display: flex;
  align-items: baseline;
  gap: 0.75rem;
  padding: 0.6rem 1rem 0.8rem;
  background: var(--blueprint);
  color: #a5bce0;
  font: 0.68rem var(--font-code);
}

ol { display: grid; flex: 1; grid-template-columns: repeat(auto-fill, minmax(1.45rem, 1fr)); gap: 3px; margin: 0; padding: 0; list-style: none }

.socket { margin: 0; padding: 0.25rem 0; border: 1px solid #3f639b; border-radius: 3px; text-align: center; cursor: default }
.socket[data-piece] { border-color: var(--piece); background: var(--piece); color: #0b1b33; font-weight: 700 }
.socket.clash { border-color: white; background: #d92d2d; color: white }
