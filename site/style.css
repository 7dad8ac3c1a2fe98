@import "stet/look";

@palette { color: #2c5a4a; gray: warm }

:root {
  --font-heading: "Iowan Old Style", Charter, Georgia, "Liberation Serif", serif;
  --radius: 8px;
  --paper: light-dark(#f6f3ea, #161713);
  --sheet: light-dark(#fffefa, #20211c);
  --background: var(--sheet);
  --ink: light-dark(#23281f, #ecebe0);
  --query: light-dark(#6b3fa0, #c3a1ee);

  /* The ground, in the map and in the cross sections. */
  --river: light-dark(#9dbcc0, #27434b);
  --ripple: light-dark(#c9dddd, #3d606a);
  --woods: light-dark(#d5dcb8, #273020);
  --tree: light-dark(#bccb9c, #313e28);
  --grass: light-dark(#c3d39a, #3a4a2b);
  --hachure: light-dark(#93a96b, #586d41);
  --gravel: light-dark(#f1ead6, #57533f);
  --field: light-dark(#efe7cb, #2c2a1f);
  --furrow: light-dark(#e4dab6, #353225);
  --earth: light-dark(#dcc9a0, #4d4330);
}

/* Whatever is inside one of these can paint itself with --tone. */
[data-priority] { --on-tone: light-dark(#fff, #161713) }
[data-priority="watch"] { --tone: light-dark(#4a6a86, #93b4d1) }
[data-priority="routine"] { --tone: light-dark(#d9a514, #e0c24a); --on-tone: #231c00 }
[data-priority="urgent"] { --tone: light-dark(#c94f0c, #ff9552) }
[data-priority="emergency"] { --tone: light-dark(#a3122e, #ff7088) }

html, body { background: var(--paper) }

.panel {
  background: var(--sheet);
  border: 1px solid var(--border);
  border-radius: 12px;
}

.mistake { margin: 0; color: var(--destructive-text, var(--destructive)); font-size: 0.85rem }

.which-place {
  display: grid;
  gap: 0.4rem;
  padding: 0.6rem 0.75rem;
  border: 1px solid var(--query);
  border-radius: var(--radius);
  background: color-mix(in srgb, var(--query) 7%, transparent);
  accent-color: var(--query);
}

.which-place legend { float: left; margin: 0; color: var(--query); font-size: 0.85rem; font-weight: 600 }
.which-place label { margin: 0; font-size: 0.9rem; font-weight: 400 }
.which-place small { display: block; color: var(--muted-foreground) }

@media print {
  html, body { background: none }
}

/* The usual corner would put a toast over the form's buttons. */
.toasts { --toasts-inset: auto auto 1rem 1rem }

@media (max-width: 60rem) {
  .toasts { --toasts-inset: 0.5rem 0.5rem auto auto }
}
