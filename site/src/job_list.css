nav { display: flex; gap: 4px }

button {
  display: grid;
  flex: 1;
  min-width: 0;
  justify-content: center;
  justify-items: center;
  gap: 1px;
  padding: 3px 6px 5px;
  border-radius: 16px 16px 4px 4px;
  background: var(--panel);
  color: #cdbdad;
  font-weight: 600;
  line-height: 1.3;
}

button:hover { background: var(--edge) }
button[aria-current] { background: #7d402b; color: #fff }
.term { flex-grow: 1.35; min-width: max-content; margin-left: 6px }
small { display: flex; font-size: 10px }

@media (max-width: 374px) {
  small { font-size: 8px }
}
