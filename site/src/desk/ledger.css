.ledger { display: grid; grid-template-columns: minmax(0, 1fr); gap: 16px; --row-background: var(--panel) }
section { display: grid; grid-template-columns: minmax(0, 1fr); gap: 8px }
h3 { font-size: 15px }
