form { display: flex; flex-direction: column; gap: 0.5rem; max-width: none }
.reach { display: flex; align-items: center; gap: 0.5rem }
.reach b { flex: none; width: 4.25rem }
.reach input { flex: 1; width: 0; min-width: 0 }

.jump {
  margin: 0 0 0 1.5rem;
  padding-inline-start: 0.75rem;
  border-inline-start: 2px dashed;
  color: var(--query);
  font-size: 0.85rem;
}

.outcome { margin: 0.25rem 0 0; font-size: 0.9rem }
.outcome b { color: var(--query) }
footer { display: flex; flex-wrap: wrap; gap: 0.4rem }
.add { margin-inline-end: auto }
