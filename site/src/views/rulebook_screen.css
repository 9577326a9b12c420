.limit {
  display: grid;
  grid-template-columns: minmax(0, 3fr) 8rem minmax(0, 4fr) 15rem;
  align-items: center;
  gap: 0.5rem 1.5rem;
  padding-block: 0.6rem;
}

.limit + .limit { border-top: 1px solid var(--border) }
h3 { margin: 0; font-size: 1rem }
small { color: var(--muted-foreground) }
.effect { margin: 0; color: var(--muted-foreground); font-size: 0.85rem }
.effect b { display: block; font-weight: 600 }

.plot { width: 100%; height: 40px; overflow: hidden; border-radius: 6px; background: var(--secondary) }
rect { fill: var(--destructive); opacity: 0.12 }
line { stroke: var(--destructive); stroke-width: 1.5 }
circle { fill: var(--input); opacity: 0.55 }
circle.legal { fill: var(--success-mark); opacity: 1 }
circle.over { fill: var(--destructive); opacity: 0.8 }

@media (max-width: 60rem) {
  .limit { grid-template-columns: minmax(0, 1fr) 8rem }
  .plot, .effect { grid-column: span 2 }
  .effect b { display: inline }
}
