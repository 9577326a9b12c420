.blueprint {
  --line: #d5e4fb;
  --alarm: #ff8585;
  container-type: inline-size;
  display: grid;
  grid-template-columns: 1fr 1fr;
  background:
    linear-gradient(#ffffff0d 1px, transparent 1px) 0 0 / 20px 20px,
    linear-gradient(90deg, #ffffff0d 1px, transparent 1px) 0 0 / 20px 20px,
    var(--blueprint);
  color: var(--line);
}

p { grid-column: 1 / -1; max-width: none; margin: 0; padding: 4rem 2rem; text-align: center }
svg { display: block; width: 100%; height: auto }

text { fill: #0b1b33; font: 700 13px var(--font-code); text-anchor: middle; dominant-baseline: central }
.caption { fill: #93add6; font-size: 9.5px; font-weight: 400; letter-spacing: 0.08em; text-anchor: start }
.caption.note { text-anchor: end }

.limit { fill: #ffffff08; stroke: #93add6; stroke-dasharray: 6 5 }
.frame { fill: #1b4580; stroke: var(--line); stroke-width: 2 }
.bumper { fill: #2f6fd0; stroke: var(--line) }
.wheel { fill: var(--blueprint); stroke: var(--line); stroke-width: 2 }
.floor { stroke: var(--line); stroke-width: 1.5 }
.hole { fill: none; stroke: #93add6 }

.arm { fill: var(--piece); fill-opacity: 0.22; stroke: var(--piece); stroke-width: 1.5 }
.boom, .piece circle, .mount rect { fill: var(--piece) }
polyline { fill: none; stroke: var(--piece); stroke-opacity: 0.7; stroke-linejoin: round }
.mount.clash rect { fill: #d92d2d; stroke: white; stroke-width: 2 }
.mount.clash text { fill: white }

.dimension { color: var(--line) }
.dimension.over { color: var(--alarm) }
.dimension path { fill: none; stroke: currentColor }
.dimension text { fill: currentColor; font-size: 12px }

/* A small drawing needs larger lettering. */
@container (max-width: 30rem) {
  .mount text, .dimension text { font-size: 17px }
  .caption { font-size: 14px; letter-spacing: 0 }
}

@media (prefers-reduced-motion: no-preference) {
  .piece, .mount { animation: appear 250ms }
}

@keyframes appear { from { opacity: 0 } }
