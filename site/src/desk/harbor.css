ul { margin: 0; padding: 0; list-style: none }
li { margin: 0; font-size: 13px; line-height: 1.3 }

.offers { container-type: inline-size }
.offers ul { display: grid; grid-template-columns: repeat(3, auto); gap: 4px; margin-top: 2px }
.offers li { display: grid; grid-template-columns: 1fr auto; align-items: center; padding: 3px 4px 3px 7px; border: 1px solid var(--rule); border-radius: 8px }
.offers li.booked { border-color: var(--cargo); box-shadow: inset 0 0 0 1px var(--cargo); color: var(--cargo) }
.offers strong, .cargo-forecast li { display: flex; align-items: center; gap: 4px }
.offers button { width: 4.2em; padding-inline: 0 }
.offers li small { grid-column: 1 / -1; color: var(--muted-foreground); font-size: 12px }

/* It stays in the window while any bar does. Being below them, it can't move them during a drag. */
.cargo-forecast { position: sticky; bottom: 0; z-index: 1; padding-bottom: 3px; background: var(--panel) }
.cargo-forecast li { font-weight: 600; font-variant-numeric: tabular-nums }
.mark { display: grid; place-items: center; height: 18px; margin-bottom: 2px; border-radius: 4px; background: var(--cargo); color: var(--panel); font-size: 12px }

@container (max-width: 540px) {
  .offers ul { grid-template-columns: 1fr }
  .offers button { grid-row: span 2; width: 6em; min-height: 36px }
  .offers li small { grid-column: 1 }
}
