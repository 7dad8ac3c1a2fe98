.answers { display: grid; gap: 0.5rem; padding-bottom: 0.75rem; border-bottom: 1px solid var(--border) }
.closures { display: flex; flex-wrap: wrap; align-items: center; gap: 0.4rem; font-size: 0.85rem }
.closures button { flex: auto; padding-inline: 0.5rem }
small { color: var(--query) }
p { margin: 0; font-size: 0.85rem; overflow-wrap: anywhere }
