h3 { display: flex; align-items: center; gap: 0.4rem; margin: 0; font-size: 0.95rem }
h3 > span { margin-inline-start: auto; color: var(--muted-foreground); font-size: 0.8rem; font-weight: 400 }

.rule { padding-top: 0.7rem; border-top: 1px solid var(--border) }
.rule p { margin: 0.1rem 0; color: var(--muted-foreground); font-size: 0.85rem }
.rule b { color: var(--ink); font-weight: 600 }

.kinds { display: grid; grid-template-columns: repeat(auto-fit, minmax(14rem, 1fr)); gap: 1rem 2rem }
.kinds p { display: flex; align-items: center; justify-content: space-between; margin: 0.3rem 0 0; font-size: 0.85rem }
