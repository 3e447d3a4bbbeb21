.planner { display: grid; grid-template-columns: minmax(0, 1fr); gap: 6px; margin-top: 8px }
.tools { display: flex; flex-wrap: wrap; gap: 4px }
.undo { margin-inline-start: auto }

.axis button { padding: 2px 0; border-radius: 4px; font-size: 12px; text-align: center; color: var(--muted-foreground) }
.axis button.now { box-shadow: inset 0 -3px var(--paid); color: var(--foreground) }
.axis button[aria-pressed="true"] { background: var(--foreground); color: var(--panel); font-weight: 600 }
