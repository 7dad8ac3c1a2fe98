.tools, .sheet { max-width: 62rem; margin-inline: auto }
.tools { display: flex; justify-content: end; gap: 0.5rem; margin-bottom: 0.75rem }

.sheet {
  display: flex;
  flex-direction: column;
  gap: 1.25rem;
  padding: clamp(0.75rem, 4vw, 2.75rem);
  box-shadow: 0 2px 14px #0000000f;
}

header { display: flex; align-items: center; justify-content: space-between; gap: 1rem }
h2 { margin: 0.25rem 0 -0.25rem; font: 700 1.4rem var(--font-heading); break-after: avoid }
hgroup h2 { margin: 0; font-size: 2.2rem; overflow-wrap: anywhere }
p { margin: 0 }
.kicker { font-size: 0.75rem; font-weight: 600; letter-spacing: 0.08em; text-transform: uppercase }

.stamp {
  padding: 0.1em 0.6em;
  border: 3px double;
  border-radius: 6px;
  color: var(--query);
  font-weight: 700;
  letter-spacing: 0.15em;
  text-transform: uppercase;
  rotate: -7deg;
}

.cover { display: grid; grid-template-columns: 1fr 10rem 1.5fr; gap: 0.75rem 1.25rem }
.cover label { gap: 0; margin: 0; color: var(--muted-foreground); font-size: 0.8rem }
.cover :global(input) { width: 100%; padding-inline: 0; border-width: 0 0 1px; border-radius: 0; background: none; box-shadow: none; color: var(--ink); font-size: 1rem }
.date { display: none }

.drawing { overflow-x: auto; border: 1px solid var(--border); border-radius: 8px; break-inside: avoid }
.method { color: var(--muted-foreground); font-size: 0.8rem }

@media screen {
  .drawing > :global(div) { min-width: 50rem }
}

@media screen and (max-width: 44rem) {
  .cover { grid-template-columns: minmax(0, 1fr) }
  hgroup h2 { font-size: 1.6rem }
}

@media print {
  .tools { display: none }
  .cover label { display: block }
  .cover input { display: none }
  .date { display: block; padding-block: 0.4rem; color: var(--ink); font-size: 1rem }
  .stamp { margin-inline-end: 0.5rem }
  .sheet { padding: 0; border: 0; box-shadow: none; background: none }
}
