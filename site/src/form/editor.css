form { display: flex; flex-direction: column; gap: 0.6rem; max-width: none; padding: 1rem }
h2 { margin: 0; font: 700 1.3rem var(--font-heading); scroll-margin: 2rem }
[aria-live]:empty { margin-top: -0.6rem }
.lookalike { margin: 0 0 0.6rem; font-size: 0.85rem }

/* The buttons stay in reach when the form is taller than the window. */
footer {
  position: sticky;
  bottom: 0;
  display: flex;
  gap: 0.4rem;
  margin: 0 0 -0.75rem;
  padding-block: 0.75rem;
  background: var(--sheet);
}

footer .primary { flex: 1 }
h2:focus, #in-turn:focus { outline: none }

#in-turn {
  display: flex;
  align-items: center;
  justify-content: space-between;
  gap: 0.5rem;
  padding-bottom: 0.6rem;
  border-bottom: 1px solid var(--border);
  font-size: 0.85rem;
}
