.ledger { display: grid; grid-template-columns: minmax(0, 1fr); gap: 16px; --row-background: var(--panel) }
h3 { margin-bottom: 6px; font-size: 15px }
