p { margin: 0 0 4px; font-size: 0.95rem; font-weight: 600; color: var(--chalk) }
.tally :global(table) { border-radius: 8px; overflow: hidden }
.tally :global(:is(td, th)) { height: auto; padding: 3px 12px; background: var(--panel) }
