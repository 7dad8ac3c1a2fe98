.inspect {
  display: grid;
  grid-template: "overview form" auto "list form" 1fr / minmax(0, 1fr) 22rem;
  gap: 1rem 1.25rem;
  align-items: start;
}

.overview { grid-area: overview; display: grid; grid-template-columns: minmax(0, 1fr); gap: 1rem }

aside {
  grid-area: form;
  position: sticky;
  top: 1rem;
  max-height: calc(100dvh - 2rem);
  overflow-y: auto;
}

@media (max-width: 60rem) {
  .inspect { grid-template: "overview" "form" "list" / minmax(0, 1fr) }
  aside { position: static; max-height: none }
}

.listing { grid-area: list; padding: 0.9rem 1.1rem }
.listing h2 { margin: 0 0 0.6rem; font: 700 1.3rem var(--font-heading) }
