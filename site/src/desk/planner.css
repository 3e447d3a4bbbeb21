/* These are outside the planner, so that the loads' forecast can't slide over them. */
.usual { display: flex; flex-wrap: wrap; gap: 6px; margin-top: 8px }

.planner { position: relative; display: grid; grid-template-columns: minmax(0, 1fr); align-content: start; gap: 6px; margin-top: 8px }
.history { position: absolute; top: -4px; right: -6px; display: flex }
section:first-of-type .caption { padding-right: 60px }

.axis button { padding: 2px 0; border-radius: 4px; font-size: 12px; text-align: center; color: var(--muted-foreground) }
.axis button.now { box-shadow: inset 0 -3px var(--paid); color: var(--foreground) }
.axis button[aria-pressed="true"] { background: var(--foreground); color: var(--panel); font-weight: 600 }
