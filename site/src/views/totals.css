.totals {
  display: grid;
  grid-template-columns: repeat(4, 1fr);
  gap: 0.75rem 1rem;
  margin: 0;
}

.totals > div { padding-inline-start: 0.75rem; border-inline-start: 2px solid var(--border) }
dt, dd { margin: 0; color: var(--muted-foreground); font-size: 0.8rem; line-height: 1.35 }
dt + dd { color: var(--ink); font: 700 1.6rem/1.15 var(--font-heading) }
.watched { color: var(--ink); font-weight: 600 }
.pending { color: var(--query); font-weight: 600 }

@media screen and (max-width: 40rem) {
  .totals { grid-template-columns: 1fr 1fr }
}
