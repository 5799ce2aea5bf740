section { display: grid; gap: 0.5rem; margin-bottom: 1.5rem }

.report {
  display: grid;
  grid-template-columns: auto minmax(0, 1fr);
  gap: 0.625rem;
  padding: 0.625rem 0.75rem;
  border: 1px solid var(--border);
  border-radius: 0.625rem;
  font-size: 0.8125rem;
}

.topic {
  display: grid;
  place-items: center;
  width: 1.75rem;
  height: 1.75rem;
  border-radius: 0.5rem;
  color: var(--caution);
  background: color-mix(in srgb, currentColor 14%, transparent);
}

.topic.contradiction { color: var(--broken) }
.harmless .topic { color: var(--muted-foreground) }

h3 { margin: 0; font-size: inherit; font-weight: 600; line-height: 1.45; text-wrap: wrap }
h3 button { font: inherit; text-align: start; white-space: normal }
h3 button:hover { text-decoration: underline }
.detail { margin: 0; color: var(--muted-foreground) }
.when { margin: 0.375rem 0 0; color: var(--primary-text) }
.when button { font-size: inherit; text-decoration: underline }

.causes { display: grid; gap: 0.125rem; margin: 0.375rem 0 0; padding: 0; list-style: none }
.causes li { display: flex; align-items: baseline; gap: 0.4rem; margin: 0 }

.all-clear { display: flex; align-items: center; gap: 0.5rem; margin: 0; color: var(--fine) }
