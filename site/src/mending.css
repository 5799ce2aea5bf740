.advice {
  display: grid;
  justify-items: start;
  gap: 0.25rem;
  padding: 0.625rem 0.75rem;
  border-radius: 0.5rem;
  background: color-mix(in srgb, var(--primary) 12%, transparent);
  font-size: 0.8125rem;
}

.advice p { margin: 0 }
.advice ul { display: grid; gap: 0.5rem; margin: 0.25rem 0; padding: 0; list-style: none }
.advice li { display: grid; justify-items: start; gap: 0.25rem; margin: 0 }
.advice h4 { margin: 0; font-size: inherit; overflow-wrap: anywhere }
.advice code { padding: 0; border: 0; background: none; font-size: inherit }
.advice button { margin-top: 0.25rem }

.adder { display: grid; grid-template-columns: 6rem minmax(0, 1fr); gap: 0.375rem }

.keys { display: flex; flex-wrap: wrap; gap: 0.25rem }
.keys button { min-width: 2rem; padding-inline: 0.5rem; border-bottom-width: 3px }
.keys .taken { color: var(--broken); text-decoration: line-through }

.keys [aria-pressed="true"] { border-color: #4c2fb0; color: white; background: #6d4bd8 }
.keys .taken[aria-pressed="true"] { border-color: #8c1826; background: #c42b3c }
