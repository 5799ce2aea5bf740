.panel { position: relative; margin: 0 -1rem; padding: 1rem; overflow-y: auto; overflow-wrap: anywhere }
