p { margin: 0 0 4px; font-size: 0.95rem; font-weight: 600; color: var(--chalk) }

/* The table's frame would reach out past the report. */
.tally > :global(div) { margin-inline: 0; padding-inline: 0 }
.tally :global(table) { border-radius: 8px; overflow: hidden }
.tally :global(:is(td, th)) { height: auto; padding: 3px 12px; background: var(--panel) }

@media (max-width: 374px) {
  .tally :global(:is(td, th)) { padding-inline: 6px }
}
