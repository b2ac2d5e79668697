.term-buttons { display: flex; flex-wrap: wrap; gap: 6px; margin-top: 6px }
.ghost { margin-left: auto }
.primary { flex: 1; font-weight: 600 }
