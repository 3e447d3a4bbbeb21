.ledger { display: grid; grid-template-columns: minmax(0, 1fr); gap: 16px; --row-background: var(--panel) }
section { display: grid; grid-template-columns: minmax(0, 1fr); gap: 8px }
h3 { font-size: 15px }

/* This leaves room for the loads' names on a narrow desk. */
@media (min-width: 961px) and (max-width: 1400px) {
  .past-days :global(:is(th, td)) { padding-inline: 8px }
  .past-days :global(td:last-child) { white-space: normal }
}
