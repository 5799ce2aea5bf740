.manifest { --code-max-height: 50dvh; width: min(42rem, 100vw - 2rem) }
.manifest form { max-width: none }
.remove { margin-inline-end: auto }
