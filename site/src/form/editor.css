form { display: flex; flex-direction: column; gap: 0.6rem; max-width: none; padding: 1rem }
h2 { margin: 0; font-size: 1.25rem }
[aria-live]:empty { margin-top: -0.6rem }
footer { display: flex; gap: 0.4rem; margin: 0 }
footer .primary { flex: 1 }
h2:focus { outline: none }
h2 { scroll-margin: 2rem }
