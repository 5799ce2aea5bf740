.alert { --code-max-height: 12rem; margin-bottom: 0.875rem }
.stack { --gap: 0.5rem; flex: 1; min-width: 0 }
button { align-self: start; justify-self: start }
