.inspector { display: grid; grid-template-columns: minmax(0, 1fr); gap: 1.375rem }
section { display: grid; grid-template-columns: minmax(0, 1fr); gap: 0.5rem }

h3 { margin: 0; font-size: 0.875rem }
.landing { margin: 0.5rem 0 0 }

ul { display: grid; gap: 0.375rem; margin: 0; padding: 0; list-style: none; font-size: 0.8125rem }
li { margin: 0; padding: 0.375rem 0.625rem; border: 1px solid var(--border); border-radius: 0.5rem }

.request { display: flex; align-items: center; gap: 0.25rem; min-height: 1.75rem }
.request code { flex: 1; padding: 0; border: 0; background: none; font-size: 0.8125rem }
.request .badge { flex: none }

.landings :global(.when) { margin: 0 }
.delete { justify-self: start }
