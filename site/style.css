@import "stet/look";

@palette { color: #6d4bd8 }

:root {
  --fine: light-dark(#17794a, #5fd69a);
  --caution: light-dark(#9a5b00, #f5bd5a);
  --broken: light-dark(#c42b3c, #ff8590);
}

h2 { margin: 0; font-size: 0.9375rem }
.hint { margin: 0; color: var(--muted-foreground); font-size: 0.8125rem }
.toast { overflow-wrap: anywhere }

/* Each plugin has a color. The author's is the page's own. */
.tint-editor { --tint: light-dark(#6b6b7b, #a3a3b5) }
.tint-mine { --tint: light-dark(#6d4bd8, #b29cff) }
.tint-0 { --tint: light-dark(#1682c8, #5cbcf7) }
.tint-1 { --tint: light-dark(#c93d94, #f584c8) }
.tint-2 { --tint: light-dark(#d3601a, #ff9c5c) }
.tint-3 { --tint: light-dark(#99820a, #e5d15a) }
.tint-4 { --tint: light-dark(#0b8f8a, #4fd6cf) }
.tint-5 { --tint: light-dark(#449223, #8fdb6a) }
.tint-6 { --tint: light-dark(#95613f, #d9b396) }
.tint-7 { --tint: light-dark(#2d4fc4, #8aa4ff) }

.dot {
  flex: none;
  display: inline-block;
  width: 0.5rem;
  height: 0.5rem;
  border-radius: 50%;
  background: var(--tint);
}

/* The menus' rows belong to extra/sortable, which draws them as cards unless told otherwise. */
.sortable.rows { gap: 0; min-height: 1.75rem; padding: 0 }

.rows .sortable-row {
  position: relative;
  gap: 0;
  min-height: 0;
  padding: 0;
  border: 0;
  background: none;
  cursor: default;
}

.rows .sortable-handle {
  position: absolute;
  z-index: 1;
  inset: 0 auto 0 0;
  width: 1.5rem;
  min-width: 0;
  height: auto;
  min-height: 0;
  margin: 0;
  padding: 0.3125rem 0.375rem;
  color: white;
}

.rows .sortable-row:not(:has(.mine)) .sortable-handle { display: none }

.sortable.shelf { gap: 0; min-height: 0; margin: 0.25rem 0 0.25rem -0.625rem }
.shelf .sortable-row { gap: 0; min-height: 0; padding: 0; border: 0; background: var(--background) }
