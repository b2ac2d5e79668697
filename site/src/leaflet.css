.leaflet { width: min(var(--width, 42rem), 100vw - 1.5rem); max-width: none; background: var(--panel) }
header { display: flex; align-items: center; justify-content: space-between }
h2 { margin: 0; font-size: 1.5rem }
