.preview {
  display: grid;
  gap: 0.2rem;
  padding: 0.6rem 0.75rem;
  border-radius: var(--radius);
  background: color-mix(in srgb, var(--tone) 11%, transparent);
  font-size: 0.85rem;
}

p { margin: 0 }
.pending { color: var(--query) }
