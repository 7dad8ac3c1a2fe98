.status-note { display: block; margin-block: 0.15rem; font-size: 0.8rem; white-space: normal }
.detail { display: inline-block }

/* It's outlined and square, so that it isn't taken for a priority. */
.mark { padding: 0 0.4em; border: 1px solid; border-radius: 4px; font-weight: 600; white-space: nowrap }
[data-status="not_revisited"] { border-style: dotted }
[data-status="worse"] { color: light-dark(#a3122e, #ff7088) }
[data-status="better"] { color: light-dark(#26683f, #86cf9f) }
[data-status="closed"] { color: var(--muted-foreground) }
