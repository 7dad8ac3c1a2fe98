.kinds { display: grid; grid-template-columns: repeat(4, 1fr); gap: 0.35rem }

.kinds button {
  display: grid;
  justify-items: center;
  gap: 0.2rem;
  height: auto;
  padding: 0.5rem 0;
  font-size: 0.75rem;
}

.kinds :global(svg) { width: 1.25rem; height: 1.25rem }
.kinds [aria-pressed="true"] { background: var(--primary); color: var(--primary-foreground) }
.segmented { display: flex; width: 100% }
.segmented button { flex: 1 }
.pair { display: flex; align-items: end; gap: 0.5rem }
.pair > * { flex: 1; min-width: 0 }
select, textarea { width: 100% }
textarea { min-height: 2.25rem }
