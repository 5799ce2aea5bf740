section { display: grid; gap: 0.5rem }

.score { margin: 0; color: var(--muted-foreground); font-size: 0.8125rem }
.score strong { color: var(--foreground); font-size: 1.25rem; font-variant-numeric: tabular-nums }
.score.perfect, .score.perfect strong { color: var(--fine) }

.grid { display: grid; grid-template-columns: auto minmax(0, 1fr); gap: 2px; max-width: 22rem }
.grid.stale { opacity: 0.5; transition: opacity 0.2s 0.2s }

.line { display: grid; grid-auto-flow: column; grid-auto-columns: minmax(0, 3rem); gap: 2px }
.line.heading { grid-column: 2 }

/* A bar reaches over the gap to the next, so that a run of them reads as one. */
.bars { display: flex; gap: 2px; margin: -1px 2px -1px 0 }
.heading .bars { flex-direction: column; margin: 0 -1px 2px }
.bars i { flex: 0 0 3px; min-width: 3px }
.bars i.on { background: var(--tint) }

.square {
  display: grid;
  place-items: center;
  min-width: 0;
  min-height: 0;
  aspect-ratio: 1;
  padding: 0;
  border-radius: 0.25rem;
  color: #2b1a08;
  font-size: 0.6875rem;
  font-weight: 600;
  line-height: 1;
  transition: background-color 0.4s;
}

.dense .square { border-radius: 2px; font-size: 0.5rem }

.square[aria-pressed="true"] { z-index: 1; box-shadow: 0 0 0 2px var(--foreground) }

.heat-0 { color: #06381f; background: #7fdcaa }
.heat-1 { background: #fdeeb8 }
.heat-2 { background: #fbd58a }
.heat-3 { background: #f7ae72 }
.heat-4 { background: #f08672 }
