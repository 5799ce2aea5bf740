form { display: flex; flex-flow: row wrap; gap: 0.375rem; max-width: 36rem; margin: 1rem auto 0 }
input { flex: 1 1 18rem; width: auto }
button { border: 1px solid var(--border); background: var(--background) }
button:enabled:hover { border-color: var(--primary) }
