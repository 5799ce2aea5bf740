.app {
  display: grid;
  grid-template:
    "top top top" auto
    "left stage right" minmax(0, 1fr) / 15.5rem minmax(0, 1fr) clamp(19.5rem, 25vw, 28rem);
  height: 100dvh;
}

.left {
  grid-area: left;
  display: grid;
  grid-template-columns: minmax(0, 1fr);
  align-content: start;
  gap: 1.5rem;
  padding: 0.75rem 1rem 1rem 1.25rem;
  overflow-y: auto;
}

.stage {
  grid-area: stage;
  container-type: inline-size;
  padding: 1rem;
  overflow-y: auto;
  background: var(--muted);
}

.lead { margin-bottom: 0.875rem; overflow-wrap: anywhere }
.lead .mine { padding: 0.125rem 0.375rem; border-radius: 0.375rem; color: white; background: #6d4bd8 }
.lead .done { color: var(--fine) }

.how { max-width: 36rem; margin: 0.75rem auto 0; font-size: 0.8125rem }

.right {
  grid-area: right;
  display: grid;
  grid-template: auto minmax(0, 1fr) / minmax(0, 1fr);
  padding: 0.375rem 1rem 0;
}

/* With less room the page scrolls as a whole, and the panels go below the menus. */
@media (width < 76rem) {
  .app {
    grid-template: "top top" "left stage" "left right" / 15.5rem minmax(0, 1fr);
    height: auto;
  }
}

@media (width < 40rem) {
  .app { grid-template: "top" "stage" "right" "left" / minmax(0, 1fr) }
  .stage { padding-inline: 0.5rem }
}
