h2, h3 { break-after: avoid }
h2 { margin: 0.25rem 0 0.5rem; font: 700 1.4rem var(--font-heading) }
h3 { margin: 1rem 0 0.25rem; font: 700 1.1rem var(--font-heading) }
p { margin: 0 }
.muted { font-size: 0.8rem }

dl { display: grid; grid-template-columns: repeat(6, 1fr); gap: 0.75rem 0.5rem; margin-block: 0.75rem; break-inside: avoid }
dl > div { padding-inline-start: 0.75rem; border-inline-start: 2px solid var(--border) }
dt { margin: 0; color: var(--muted-foreground); font-size: 0.8rem }
dd { margin: 0; font: 700 1.4rem/1.15 var(--font-heading) }

ul { margin: 0; padding: 0 }

/* The columns have set widths, so that they line up from one list to the next. */
li {
  display: grid;
  grid-template-columns: minmax(0, 1fr) 5.75rem 15.5rem;
  align-items: baseline;
  column-gap: 1rem;
  margin: 0;
  padding-block: 0.3rem;
  border-top: 1px solid var(--border);
  font-size: 0.85rem;
  overflow-wrap: anywhere;
  break-inside: avoid;
}

li > :global(.status-note) { grid-column: -2 }

@media screen and (max-width: 44rem) {
  dl { grid-template-columns: repeat(3, 1fr) }
  li { grid-template-columns: 5.75rem minmax(0, 1fr); gap: 0.15rem 0.5rem }
  li > :first-child { grid-column: 1 / -1 }
}
