span { display: none }

/* A field would cut off whatever doesn't fit on its one line. */
@media print {
  input { display: none }
  span { display: block; padding-block: 0.4rem; color: var(--ink); font-size: 1rem; overflow-wrap: anywhere }
}
