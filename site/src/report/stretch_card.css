.stretch {
  display: grid;
  grid-template-columns: minmax(0, 1fr) 17rem;
  gap: 0.6rem 1.5rem;
  align-items: start;
  padding: 1rem 1.1rem 0.5rem;
  border: 1px solid var(--border);
  border-top: 4px solid var(--tone);
  border-radius: 8px;
  break-inside: avoid;
  print-color-adjust: exact;
}

header, ul { grid-column: 1 / -1 }
header { display: flex; flex-wrap: wrap; align-items: baseline; justify-content: space-between; gap: 0.25rem 1rem }
h3 { margin: 0; font: 700 1.2rem var(--font-heading) }
p { margin: 0; font-size: 0.9rem }
.facts { display: grid; gap: 0.35rem }
.length b { font: 700 1.4rem var(--font-heading) }
.by-priority { font-weight: 600 }
.where { color: var(--muted-foreground) }

ul { margin: 0; padding: 0 }

li {
  display: grid;
  grid-template-columns: 1rem minmax(0, 1fr) 17rem;
  column-gap: 0.6rem;
  align-items: center;
  margin: 0;
  padding-block: 0.45rem;
  border-top: 1px solid var(--border);
  font-size: 0.85rem;
}

small { display: block; color: var(--muted-foreground); font-size: inherit; white-space: pre-line; overflow-wrap: anywhere }
.track { border-radius: 3px; background: var(--muted) }
.track div { min-width: 2px; height: 9px; border-radius: 3px; background: var(--tone) }

@media screen and (max-width: 44rem) {
  .stretch { grid-template-columns: minmax(0, 1fr); padding-inline: 0.75rem }
  li { grid-template-columns: 1rem minmax(0, 1fr) }
  .track { grid-column: 2; margin-top: 0.3rem }
}

@media print {
  .stretch { grid-template-columns: minmax(0, 1fr) 13rem }
  li { grid-template-columns: 1rem minmax(0, 1fr) 13rem }
}
