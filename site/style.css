@import "stet/look";

@palette { color: #1b56a8; gray: cool }

:root {
  --radius: 8px;
  --font-code: ui-monospace, "SF Mono", Menlo, Consolas, "DejaVu Sans Mono", monospace;
  --blueprint: #10305c;
}

/* Each piece has one color wherever it appears. They're all light enough to carry dark text. */
[data-piece] { --piece: #b4c2d6 }
[data-piece="a"] { --piece: #ffb224 }
[data-piece="b"] { --piece: #4cd0f0 }
[data-piece="c"] { --piece: #c4a2ff }
[data-piece="d"] { --piece: #a3e254 }
[data-piece="e"] { --piece: #ff9ecb }
[data-piece="f"] { --piece: #f5e663 }
[data-piece="g"] { --piece: #5fe3c0 }
[data-piece="h"] { --piece: #ffa07a }

/* What's drawn on the blueprint's blue says things by its colors, and needs that blue behind it. */
.on-blueprint { forced-color-adjust: none }

/* The bench and its findings need a wider page than the look's, and the bar lines up with it. */
main.flow { max-width: 82rem }

@media (min-width: 60rem) {
  .shell > header { padding-inline: max(2.5rem, (100% - 77rem) / 2) }
}

h1 { font-size: clamp(1.5rem, 1.1rem + 1.4vw, 2.1rem); letter-spacing: -0.02em }


/* A group of short fields, in as many columns as there's room for. */
.fields { display: grid; grid-template-columns: repeat(auto-fill, minmax(10rem, 1fr)); align-items: start; gap: 1rem }

legend { font-size: 1.05rem; font-weight: 600 }

/* A tag or an avatar, and the name that goes with it. */
.named { display: inline-flex; align-items: center; gap: 0.55rem }

/* A warning, and beside it the button that deals with it. */
.alert.with-action { display: flex; flex-wrap: wrap; align-items: center; gap: 0.5rem 1rem; max-width: none }
.alert.with-action > p { flex: 1 1 18rem; min-width: 0; margin: 0; overflow-wrap: anywhere }

@media print {
  .shell > header { display: none }
}
