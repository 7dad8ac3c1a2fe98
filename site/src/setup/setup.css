.setup {
  display: grid;
  grid-template-columns: repeat(auto-fit, minmax(min(26rem, 100%), 1fr));
  gap: 1.25rem;
  align-items: start;
  max-width: 76rem;
  margin-inline: auto;
}

.setup > div { display: grid; grid-template-columns: minmax(0, 1fr); gap: 1.25rem }
.setup :global(.setting) { display: flex; flex-direction: column; gap: 0.75rem; padding: 1.1rem }
.setup :global(.setting > h2) { margin: 0; font: 700 1.3rem var(--font-heading) }
.setup :global(.setting > p) { margin: 0; color: var(--muted-foreground); font-size: 0.9rem }
