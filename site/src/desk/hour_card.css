.hour-card { display: grid; grid-template-columns: repeat(auto-fit, minmax(240px, 1fr)); gap: 8px 24px }
header { display: flex; flex-wrap: wrap; grid-column: 1 / -1; align-items: center; gap: 0 12px }
header small { flex: 1; white-space: nowrap }
h3 { font-size: 18px }
small { color: var(--muted-foreground); font-size: 12px }

@media (max-width: 560px) { header .stepper { flex-basis: 100% } }

.side { padding-top: 6px; border-top: 3px solid var(--down) }
.side.up { border-color: var(--up) }

.stepper { display: flex; align-items: center; gap: 4px }
.stepper span { flex: 1; margin-right: 6px; font-weight: 600 }
.stepper strong { min-width: 44px; text-align: center }

ul { display: grid; gap: 4px; margin: 6px 0 0; padding: 0; list-style: none }
li { display: grid; grid-template-columns: 1fr auto; margin: 0; padding-left: 8px; border-left: 4px solid var(--coat); line-height: 1.25 }
li small { grid-column: 1 / -1 }
.share { font-variant-numeric: tabular-nums }
