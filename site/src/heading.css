h2 { font-size: 1.25rem; overflow-wrap: anywhere }

form { display: flex; flex-flow: row; align-items: center; gap: 0.5rem; margin-bottom: 0.25rem }
form > :first-child { flex: 1; min-width: 0 }
button { flex: none; align-self: center }
