header {
  grid-area: top;
  display: flex;
  flex-wrap: wrap;
  align-items: center;
  gap: 0.375rem;
  padding: 0.625rem 1rem 0.625rem 1.25rem;
  border-bottom: 1px solid var(--border);
}

h1 { display: flex; align-items: center; gap: 0.625rem; margin: 0 auto 0 0; font-size: 1.0625rem }
h1 :global(svg) { color: var(--primary-text) }

@media (width < 40rem) {
  h1 { width: 100% }
  .primary { margin-inline-start: auto }
}
