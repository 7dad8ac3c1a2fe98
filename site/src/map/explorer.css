section { overflow: hidden }
section:has(#explorer:focus-visible) { outline: 2px solid var(--ring) }
#explorer { outline: none; cursor: crosshair; touch-action: pan-y }
.cursor { stroke: var(--ink); opacity: 0.45 }

footer {
  display: flex;
  align-items: center;
  gap: 0.15rem;
  padding: 0.3rem 0.4rem 0.3rem 0.9rem;
  border-top: 1px solid var(--border);
}

.hint { flex: 1; margin: 0; color: var(--muted-foreground); font-size: 0.8rem; line-height: 1.3 }
.hint b { color: var(--ink); font-variant-numeric: tabular-nums }
