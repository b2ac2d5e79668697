.reckoning { display: block; margin: 0; font-size: 0.88rem; line-height: 1.35 }
div { display: flex; justify-content: space-between; gap: 12px; padding: 2px 0 }
dt, dd { margin: 0; font: inherit; color: inherit }
dd { font-variant-numeric: tabular-nums }

.cost { color: #ff9aa9 }
.total { margin-top: 2px; border-top: 1px solid var(--edge); font-weight: 700; color: var(--chalk) }
.turns { margin: 0; font-size: 0.82rem; line-height: 1.35; color: #b9a898 }
