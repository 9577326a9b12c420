.bench {
  display: block;
  overflow: clip;
  border: 1px solid var(--border);
  border-radius: 12px;
  background: var(--card);
  scroll-margin-top: 4rem;
}

.bench > :global(*) { margin-block: 0 }

/* The columns don't follow the lines' lengths, so a press doesn't move the switches sideways. */
.switches {
  display: grid;
  grid-template-columns: repeat(auto-fill, minmax(8.75rem, 1fr));
  gap: 0.4rem;
  padding: 0.9rem 1rem;
  background: var(--blueprint);
}

.switches:empty { display: none }

.switch {
  display: grid;
  grid-template: 1fr auto / auto minmax(0, 1fr);
  align-items: center;
  gap: 0.2rem 0.45rem;
  padding: 0.3rem;
  border: 1px dashed #7795c2;
  border-radius: 8px;
  background: none;
  color: #c3d4ee;
  font-size: 0.85rem;
  font-weight: 500;
  transition: background 150ms;
}

.switch .title { overflow-wrap: anywhere }
.switch:hover { background: #ffffff1a; color: white }
.switch:focus-visible { outline: 2px solid white }
.switch[aria-pressed="true"] { border: 1px solid var(--piece); background: var(--piece); color: #0b1b33 }

.weight-line { grid-column: 1 / -1; justify-self: start; padding-inline: 0.25rem; border-radius: 4px; font-size: 0.75rem }
.weight-line.too-heavy { background: #b3141c; color: white; font-weight: 600 }

.verdict { --tone: var(--success); display: flex; gap: 0.7rem; padding: 0.8rem 1rem; background: var(--success-soft) }
.verdict.fails { --tone: var(--destructive); background: var(--destructive-soft) }
.verdict.not-permitted { --tone: var(--foreground); background: var(--secondary) }
.verdict > :global(svg) { flex: none; width: 1.6rem; height: 1.6rem; color: var(--tone) }
.verdict h2 { margin: 0; color: var(--tone); font-size: 1.15rem }
.verdict p { margin: 0 }

.gauges { display: grid; grid-template-columns: repeat(4, 1fr); gap: 0.9rem 1.25rem; margin: 0; padding: 1rem }
.gauge { --tone: var(--ring); display: block }
.gauge.over { --tone: var(--destructive) }
.gauge.over b { color: var(--tone) }
dt, dd { margin: 0; color: var(--muted-foreground); font-size: 0.8rem }
dd b { color: var(--foreground); font-size: 1.05rem; font-variant-numeric: tabular-nums }
.track { display: block; height: 5px; margin-top: 0.25rem; border-radius: 3px; background: var(--accent) }
.track span { display: block; height: 100%; border-radius: inherit; background: var(--tone); transition: width 250ms }

.ledger { display: grid; gap: 0.6rem; padding: 1rem; border-top: 1px solid var(--border) }
.ledger h3 { margin: 0; font-size: 0.9rem }
.shares { display: flex; gap: 2px; height: 0.7rem; overflow: hidden; border-radius: 4px }
.shares span { background: var(--piece) }
.ledger ul { display: grid; grid-template-columns: 1fr 1fr; gap: 0.3rem 2rem; margin: 0; padding: 0 }
.ledger li { display: flex; align-items: center; gap: 0.5rem; margin: 0; padding: 0 }
.name { flex: 1; overflow-wrap: anywhere }
.name a { color: inherit }
.name small { color: var(--muted-foreground) }
.grams { font-variant-numeric: tabular-nums; white-space: nowrap }

@media (max-width: 40rem) {
  .gauges { grid-template-columns: 1fr 1fr }
  .ledger ul { grid-template-columns: 1fr }
}
