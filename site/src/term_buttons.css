.term-buttons { display: flex; gap: 4px }
.small { padding-inline: 8px }
.ghost { margin-left: auto }
.primary { flex: 1; font-weight: 600 }
