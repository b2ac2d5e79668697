.inspector {
  display: flex;
  align-items: center;
  gap: 8px 16px;
  height: 100%;
  padding: 8px 18px;
  border: 1px solid var(--edge);
  border-radius: 12px;
  background: var(--panel);
}

.facts { flex: 1; min-width: 0; max-height: 100%; overflow: auto }
h3 { margin: 0; font: 600 1.15rem / 1.4 var(--font-heading); color: var(--chalk) }
h3 small { margin-left: 6px; font: 400 0.82rem var(--font-sans); color: #b9a898; white-space: nowrap }
p { margin: 0; font-size: 0.9rem; line-height: 1.4; color: #dccdbd }
.notes { color: var(--warm) }
.trouble { color: #ff9aa9 }

.handling { display: grid; gap: 6px; flex: none }

@media (max-width: 899px) {
  .inspector { min-height: 7.5rem; padding: 5px 12px; gap: 8px }
  h3 { font-size: 1rem }
  h3 small { display: block; margin: 0 }
  p { font-size: 0.82rem; line-height: 1.25 }
}
