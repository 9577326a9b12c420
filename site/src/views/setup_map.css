.levels { display: grid; gap: 0.5rem }
.level { display: flex; gap: 0.5rem }
.count { flex: none; width: 1rem; color: var(--muted-foreground); font-size: 0.8rem; line-height: 1.65rem }
.tiles { display: flex; flex-wrap: wrap; gap: 3px }

/* A swatch in the legend is drawn just as a tile is. */
.tile, .swatch {
  width: auto;
  min-width: 1.9rem;
  min-height: 0;
  height: 1.65rem;
  padding: 0 0.35rem;
  border-radius: 5px;
  font: 600 0.72rem/1 var(--font-code);
  text-align: center;
}

.tile:hover { filter: brightness(0.94) }
.tile[aria-pressed="true"] { outline: 2px solid var(--foreground); outline-offset: 1px }
.tile:focus-visible { outline: 3px solid var(--ring) }

.swatch { display: grid; place-items: center; height: 1.3rem }

/* Each standing has a shape of its own too, and a line through every failure, for when color is no help. */
:is(.tile, .swatch)[data-standing="legal"] { background: light-dark(#c2efd3, #14532d); color: light-dark(#0b4a26, #c2efd3) }
:is(.tile, .swatch)[data-standing="smallest"] { background: var(--destructive-fill); color: var(--destructive-foreground); text-decoration: line-through 1px }
:is(.tile, .swatch)[data-standing="failing"] { background: var(--secondary); color: var(--muted-foreground); font-weight: 400; text-decoration: line-through #8888 }

:is(.tile, .swatch)[data-standing="not_permitted"] {
  padding-inline: calc(0.35rem - 1px);
  border: 1px dashed var(--muted-foreground);
  background: none;
  color: var(--muted-foreground);
  font-style: italic;
  font-weight: 400;
}

/* These use only the theme's own colors, and the smallest failures are the ones that are filled in. */
@media (forced-colors: active) {
  :is(.tile, .swatch)[data-standing] { forced-color-adjust: none; border: 1px solid CanvasText; background: Canvas; color: CanvasText; text-decoration-color: currentColor }
  :is(.tile, .swatch)[data-standing="smallest"] { background: CanvasText; color: Canvas }
  :is(.tile, .swatch)[data-standing="not_permitted"] { border-style: dashed }
  .tile[aria-pressed="true"], .tile:focus-visible { outline-color: Highlight }
}

.legend { display: flex; flex-wrap: wrap; gap: 0.25rem 1rem; margin: 0; padding: 0; color: var(--muted-foreground); font-size: 0.8rem }
.legend li { display: flex; align-items: center; gap: 0.35rem; margin: 0; padding: 0 }
