.totals {
  display: grid;
  grid-template-columns: repeat(4, 1fr);
  gap: 0.75rem 1rem;
  margin: 0;
}

.totals > div { padding-inline-start: 0.75rem; border-inline-start: 2px solid var(--border) }
dt, dd { margin: 0; color: var(--muted-foreground); font-size: 0.8rem; line-height: 1.35 }
dt + dd { color: var(--ink); font: 700 1.6rem/1.15 var(--font-heading) }
.watched { color: var(--ink); font-weight: 600 }
.pending { color: var(--query); font-weight: 600 }

.totals > .by-priority { display: grid; grid-column: 1 / -1; grid-template-columns: subgrid; align-items: baseline; padding: 0; border: 0 }
.by-priority > * { padding-inline-start: 0.75rem; border-inline-start: 2px solid var(--tone, var(--border)) }
.by-priority dd { color: var(--ink); font: 0.8rem/1.35 var(--font-sans) }
.by-priority b { font: 700 1.2rem var(--font-heading); white-space: nowrap }

@media screen and (max-width: 40rem) {
  .totals { grid-template-columns: 1fr 1fr }
  .totals > .by-priority { display: flex; flex-wrap: wrap; gap: 0.25rem 0.5rem }
  .by-priority dt { width: 100%; padding: 0; border: 0 }
  .by-priority dd { flex: 1 }
  .by-priority b { display: block }
}
