small { display: block; color: var(--muted-foreground); font-size: 0.78rem; line-height: 1.3; white-space: normal; overflow-wrap: anywhere }
.what { display: flex; align-items: center; gap: 0.4rem; font-weight: 600 }
.pending { color: var(--query) }
.raised { white-space: nowrap }
