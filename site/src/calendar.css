.week { margin: 14px 0 0 }
header { display: flex; align-items: end; justify-content: space-between; gap: 12px; margin-bottom: 6px }
hgroup { margin: 0 }
h3 { margin: 0; font: 600 1.15rem / 1.4 var(--font-heading); color: var(--chalk) }
p { margin: 0; font-size: 0.88rem; line-height: 1.35; color: #cdbdad }
svg { flex: none; border: 2px solid #d8c3a0; border-radius: 3px }
ul { margin: 6px 0 0; padding-left: 1.1rem; font-size: 0.82rem; color: #dccdbd }
li { margin: 0 }

.week :global(:is(td, th)) { min-width: 0; height: auto; padding: 3px 8px 3px 0; background: var(--panel) }
