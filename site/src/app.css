.top {
  display: flex;
  align-items: center;
  gap: 0.625rem;
  padding: 0.625rem 1.25rem;
  border-bottom: 1px solid var(--border);
}

.top > :global(svg) { color: var(--primary-text); font-size: 1.25rem }
h1 { margin: 0 auto 0 0; font-size: 1.0625rem }

.stage { container-type: inline-size; padding: 1rem; background: var(--muted) }
.lead { margin-bottom: 0.875rem }
