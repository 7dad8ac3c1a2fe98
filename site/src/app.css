.app { max-width: 100rem; margin-inline: auto; padding: 0 clamp(0.75rem, 2vw, 1.5rem) 2rem }

header {
  display: flex;
  flex-wrap: wrap;
  align-items: center;
  gap: 0.5rem 0.75rem;
  margin-bottom: 1rem;
  padding-block: 0.75rem;
  border-bottom: 1px solid var(--border);
}

hgroup { flex: 1; min-width: 0; margin: 0 }
h1 { margin: 0; overflow: hidden; font-size: 1.4rem; line-height: 1.15; text-overflow: ellipsis; white-space: nowrap }
hgroup p { margin: 0; color: var(--muted-foreground); font-size: 0.8rem; line-height: 1.2 }
