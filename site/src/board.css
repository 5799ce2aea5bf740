.window {
  border-radius: 0.875rem;
  color: #ececf4;
  background: radial-gradient(circle at 50% 0, #262240, #15141f 75%);
  box-shadow: 0 0 0 1px #ffffff14, 0 12px 32px #15141f33;
}

.window > header {
  padding: 0.5rem 1rem;
  border-bottom: 1px solid #ffffff14;
  color: #a9a7bd;
  font-size: 0.75rem;
  text-align: center;
}

.menus {
  display: grid;
  grid-template-columns: repeat(4, minmax(0, 1fr));
  gap: 1.5rem 1.375rem;
  padding: 0.75rem 1.375rem 1.5rem 1rem;
}

@container (width < 39rem) {
  .menus { grid-template-columns: repeat(2, minmax(0, 1fr)) }
}

@container (width > 52rem) {
  .menus .item { font-size: 0.875rem }
}

.column { display: flex; flex-direction: column; gap: 1rem }

h3 {
  display: flex;
  align-items: center;
  gap: 0.375rem;
  margin: 0 0 0.3rem 0.25rem;
  color: #a9a7bd;
  font-size: 0.75rem;
  font-weight: 500;
  overflow-wrap: anywhere;
}

h3.in-bar {
  width: fit-content;
  margin: 0;
  padding: 0.3rem 0.875rem;
  border-radius: 0.5rem 0.5rem 0 0;
  color: white;
  background: #2f2d42;
  font-size: 0.875rem;
  font-weight: 600;
}

.sheet {
  position: relative;
  padding: 0.25rem;
  border-radius: 0.5rem;
  background: #2f2d42;
  box-shadow: 0 8px 20px #0005;
}

.in-bar + .sheet { border-top-left-radius: 0 }

.fallback { margin-top: 1.5rem }
.fallback .sheet { outline: 1px dashed #77748f; background: none; box-shadow: none }
.fallback p { margin: 0.4rem 0.25rem 0; color: #a9a7bd; font-size: 0.75rem }

.item {
  display: flex;
  align-items: center;
  gap: 0.25rem;
  width: 100%;
  min-width: 0;
  padding: 0 0.3rem 0 1.5rem;
  border-radius: 0.375rem;
  color: #ececf4;
  font-size: 0.8125rem;
}

.item :global(.dot) { position: absolute; left: 0.5rem }

.item :global(.label) {
  flex: 1;
  overflow: hidden;
  text-align: start;
  text-overflow: ellipsis;
  text-underline-offset: 0.15em;
  white-space: nowrap;
}

.item:not(.tint-editor) { color: var(--tint) }

.item.mine {
  border-block: 1px solid transparent;
  color: white;
  background: #6d4bd8 padding-box;
  font-weight: 500;
  cursor: grab;
}

.item.divider:not(.mine) { padding-inline: 0.5rem }
.item hr { flex: 1; margin: 0; border: 0; border-top: 1px solid #ffffff26 }

.flag { display: flex; flex: none; color: #ffd479 }

.item:not(.divider, .mine):hover { background: #ffffff12; cursor: pointer }
.item[aria-current="true"] { box-shadow: inset 0 0 0 2px white }

.tie {
  position: absolute;
  left: 100%;
  width: 0.625rem;
  margin-top: 0.25rem;
  border: 2px solid;
  border-left: 0;
  border-radius: 0 0.75rem 0.75rem 0;
  pointer-events: none;
}

.tie.honored { color: #5fd69a }
.tie.in_the_way { color: #a9a7bd }
.tie.refused { width: 1.125rem; border-style: dashed; color: #ff8590 }

.legend {
  display: flex;
  flex-wrap: wrap;
  justify-content: center;
  gap: 0.25rem 1.25rem;
  padding: 0.5rem 1rem;
  border-top: 1px solid #ffffff14;
  color: #a9a7bd;
  font-size: 0.75rem;
}

.legend span { display: flex; align-items: center; gap: 0.4rem }
.legend .tie { position: static; width: 0.625rem; height: 0.875rem; margin: 0 }
