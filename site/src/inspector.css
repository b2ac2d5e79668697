.inspector {
  --least: 112px;
  position: relative;
  display: flex;
  flex: none;
  align-items: center;
  gap: 8px 16px;
  min-height: max(var(--least), var(--tallest));
  margin-top: auto;
  padding: 8px 18px;
  border: 1px solid var(--edge);
  border-radius: 12px;
  background: var(--panel);
  pointer-events: auto;
}

.facts { flex: 1; min-width: 0 }
h3 { margin: 0; font: 600 1.15rem / 1.4 var(--font-heading); color: var(--chalk) }
h3 small { margin-left: 6px; font: 400 0.82rem var(--font-sans); color: #b9a898; white-space: nowrap }
p { margin: 0; font-size: 0.9rem; line-height: 1.4; color: #dccdbd }
.notes { color: var(--warm) }
.trouble { color: #ff9aa9 }

.handling { display: grid; gap: 6px; flex: none }

@media (max-width: 899px) {
  .inspector { --least: 7.5rem }
  h3 small { display: block; margin: 0 }
}

@container readout (max-width: 740px) {
  .inspector { padding: 5px 12px; gap: 8px }
  h3 { font-size: 1rem }
  p { font-size: 0.82rem; line-height: 1.25 }
}

/* Beside the buttons, there wouldn't be room for the line that says what a pot needs. */
@container readout (max-width: 560px) {
  .inspector { flex-direction: column; align-items: stretch; gap: 3px; padding-block: 3px }
  .facts { flex: 1 0 auto; align-content: center }
  h3 { display: flex; flex-wrap: wrap; align-items: baseline; column-gap: 6px; line-height: 1.2 }
  h3 small { margin: 0 }
  .handling { grid-template-columns: minmax(0, auto) auto; justify-content: space-between }
  .segmented > button { flex-shrink: 1; min-width: 0 }
}

/* Only the inspector's top may be in a low window, so a warning comes first. */
@media (min-width: 900px) and (max-height: 599px) {
  .inspector { flex-grow: 1 }
  .facts { display: grid; align-content: start; align-self: stretch }
  .trouble { order: -1 }
}
