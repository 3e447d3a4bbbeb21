.evening { display: grid; gap: 14px; width: min(27rem, 94vw); background: var(--panel) }
.evening > * { margin: 0 }
dt { font-size: inherit }
h2 { font-size: 24px }
dl { display: grid; grid-template-columns: 1fr; gap: 4px; margin: 0 }
dl > div { display: flex; justify-content: space-between; gap: 16px }
dd { margin: 0; font-variant-numeric: tabular-nums; white-space: nowrap }
.total { border-top: 3px double var(--rule); padding-top: 4px; font-size: 17px; font-weight: 700 }
.total dt { color: inherit }
.tomorrow { display: flex; align-items: center; gap: 8px; color: var(--muted-foreground) }

.finale { display: grid; gap: 6px; padding-bottom: 14px; border-radius: 8px; background: var(--paper); text-align: center }
.finale h3 { font-size: 22px; color: var(--primary-text) }
.finale p { padding-inline: 16px }
.flag-0 { fill: var(--down) }
.flag-1 { fill: var(--up) }
.flag-2 { fill: var(--water) }
