.placement {
  display: grid;
  grid-template: ". front ." auto "left deck right" auto ". rear ." auto / 6.5rem minmax(0, 20rem) 6.5rem;
  gap: 0.6rem 0.9rem;
  justify-content: center;
  align-items: center;
}

.front { grid-area: front }
.rear { grid-area: rear }
.left { grid-area: left }
.right { grid-area: right }
.front, .rear { justify-self: center; width: 6.5rem }

.deck { display: grid; grid-area: deck; grid-template-columns: repeat(3, 1fr); gap: 6px; padding: 8px; border-radius: 10px; background: var(--blueprint) }

.choice {
  position: relative;
  display: grid;
  grid-template-columns: none;
  place-content: center;
  justify-items: center;
  gap: 2px;
  min-height: 4rem;
  border: 1px solid #4d70a6;
  border-radius: 6px;
  color: #d5e4fb;
  font-size: 0.8rem;
  cursor: pointer;
}

.choice:hover { background: #ffffff1a }
.choice.absent { border-style: dashed; text-decoration: line-through }
.choice:has(:checked) { border-color: var(--piece); background: var(--piece); color: #0b1b33; font-weight: 600 }
.choice:has(:focus-visible) { outline: 2px solid white; outline-offset: 1px }

/* The whole tile is the checkbox. */
.choice input { position: absolute; inset: 0; width: 100%; height: 100%; margin: 0; opacity: 0; cursor: pointer }

.others { display: flex; flex-wrap: wrap; justify-content: center; gap: 2px; zoom: 0.8; pointer-events: none }
.others :global(.tag) { box-shadow: 0 0 0 1px #0b1b33 }

@media (max-width: 40rem) {
  .placement { grid-template: "deck deck" "front rear" "left right" / 1fr 1fr }
  .front, .rear { width: auto; justify-self: stretch }
}
