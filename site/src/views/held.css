.held {
  display: grid;
  gap: 0.5rem;
  margin: 0;
  padding: 0.6rem 0.9rem;
  border: 1px dashed var(--query);
  border-radius: 12px;
  background: color-mix(in srgb, var(--query) 7%, var(--sheet));
  font-size: 0.9rem;
}

li { display: flex; align-items: center; gap: 0.7rem; margin: 0 }
li > :global(svg) { flex: none; color: var(--query); font-size: 1.25rem }
p { flex: 1; margin: 0 }
small { display: block; color: var(--muted-foreground); overflow-wrap: anywhere }
button { background: var(--query); color: var(--sheet) }

@media print { button { display: none } }
