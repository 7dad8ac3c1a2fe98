.choices { display: grid; gap: 0.1rem }
.choices button { justify-content: start }
small { padding: 0.4rem 0.75rem 0; color: var(--muted-foreground) }
