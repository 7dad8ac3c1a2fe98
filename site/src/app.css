.app { max-width: 100rem; margin-inline: auto; padding: 0 clamp(0.75rem, 2vw, 1.5rem) 2rem }

header {
  display: flex;
  flex-wrap: wrap;
  align-items: center;
  gap: 0.5rem 0.75rem;
  margin-bottom: 1rem;
  padding-block: 0.75rem;
  border-bottom: 1px solid var(--border);
}

hgroup { flex: 1; min-width: 0; margin: 0 }
h1 { margin: 0; overflow: hidden; font-size: 1.4rem; line-height: 1.15; text-overflow: ellipsis; white-space: nowrap }
hgroup p { margin: 0; color: var(--muted-foreground); font-size: 0.8rem; line-height: 1.2 }
nav { margin-inline-end: 1rem }
nav :global([role="tablist"]) { margin: 0; border: 0; box-shadow: none }
main :global([role="tabpanel"]) { margin: 0; padding: 0 }

@media (max-width: 44rem) {
  header { column-gap: 0.5rem; padding-bottom: 0 }
  nav { order: 1; width: 100%; margin: 0 }
  h1 { font-size: 1.15rem }
}

@media print {
  header { display: none }
  .app { padding: 0 }
}
