.priority {
  display: inline-block;
  padding: 0.1em 0.6em;
  border-radius: 1em;
  background: var(--tone);
  color: var(--on-tone);
  font: 600 0.75rem/1.5 var(--font-sans);
  white-space: nowrap;
  print-color-adjust: exact;
}
