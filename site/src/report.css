.report { position: relative; display: grid; grid-template-columns: minmax(0, 1fr); gap: 6px; align-content: start }

.verdict { min-height: 5rem }

/* Until a term has stars to show, its button to restart takes their corner. */
.verdict + :global(.term-buttons) { position: absolute; top: 10px; right: 0 }

h2 { display: flex; align-items: center; justify-content: space-between; margin: 0; font-size: 2rem; color: var(--chalk) }
p { margin: 2px 0 0; font-size: 0.92rem; line-height: 1.4; color: #dccdbd }
.best { font-size: 0.8rem; color: var(--warm) }
h3 { margin: 6px 0 0; font: 600 0.95rem var(--font-sans); color: var(--chalk) }
h3 small { margin-left: 4px; font-size: 0.78rem; font-weight: 400; color: #b9a898 }

.packs { display: grid; grid-template-columns: repeat(3, 1fr); gap: 4px; margin: 0; padding: 0; list-style: none }

.packs li {
  position: relative;
  display: grid;
  grid-template-columns: 1fr 2.7rem;
  align-items: center;
  gap: 6px;
  margin: 0;
  padding: 8px;
  border-radius: 8px;
  background: color-mix(in oklab, var(--zone) 17%, #17100e);
  color: var(--zone);
  font-size: 0.78rem;
  line-height: 1.25;
  transition: background 0.4s;
}

.packs b { display: block; color: var(--chalk); font-variant-numeric: tabular-nums }
svg { display: block; width: 100%; overflow: visible }

.gallery { display: grid; grid-template-columns: repeat(auto-fill, minmax(66px, 1fr)); gap: 4px }

.gallery button {
  display: grid;
  justify-items: center;
  gap: 2px;
  padding: 4px 0 3px;
  border-radius: 8px;
  background: var(--panel);
  color: var(--chalk);
  font-size: 0.76rem;
  animation: arrive 0.7s ease-out;
}

.gallery small { font-size: 0.72rem; line-height: 1.2; text-align: center; color: #cdbdad }
.gallery b { display: block; color: var(--chalk) }
.gallery svg { width: 50px; height: 50px }
.gallery .is-spoiled { background: #3a1c20; color: #ffb3be }
.gallery button:hover { filter: brightness(1.2) }
.gallery [aria-pressed="true"] { box-shadow: inset 0 0 0 2px var(--chalk) }

@keyframes arrive { from { opacity: 0 } }
