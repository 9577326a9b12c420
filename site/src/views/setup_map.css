.levels { display: grid; gap: 0.5rem }
.level { display: flex; gap: 0.5rem }
.count { flex: none; width: 1rem; color: var(--muted-foreground); font-size: 0.8rem; line-height: 1.65rem }
.tiles { display: flex; flex-wrap: wrap; gap: 3px }

.tile {
  width: auto;
  min-width: 1.9rem;
  min-height: 0;
  height: 1.65rem;
  padding: 0 0.35rem;
  border-radius: 5px;
  font: 600 0.72rem/1 var(--font-code);
  text-align: center;
}

.tile:hover { filter: brightness(0.94) }
.tile[aria-pressed="true"] { outline: 2px solid var(--foreground); outline-offset: 1px }
.tile:focus-visible { outline: 3px solid var(--ring) }

[data-standing="legal"] { background: light-dark(#c2efd3, #14532d); color: light-dark(#0b4a26, #c2efd3) }
[data-standing="smallest"] { background: var(--destructive-fill); color: var(--destructive-foreground) }
[data-standing="failing"] { background: var(--secondary); color: var(--muted-foreground); font-weight: 400 }

/* The line tells a failure from a legal setup without the help of color. */
.tile[data-standing="failing"] { text-decoration: line-through #8888 }

/* What isn't permitted is hollow and has a dashed edge, which needs no color either. */
[data-standing="not_permitted"] { border: 1px dashed var(--muted-foreground); background: none; color: var(--muted-foreground) }
.tile[data-standing="not_permitted"] { padding-inline: calc(0.35rem - 1px); font-style: italic; font-weight: 400 }

.legend { display: flex; flex-wrap: wrap; gap: 0.25rem 1rem; margin: 0; padding: 0; color: var(--muted-foreground); font-size: 0.8rem }
.legend li { display: flex; align-items: center; gap: 0.35rem; margin: 0; padding: 0 }
.swatch { width: 0.85rem; height: 0.85rem; border-radius: 3px }
