ul { display: grid; grid-template-columns: repeat(auto-fit, minmax(210px, 1fr)); margin: 0; padding: 0; list-style: none }
li { margin: 0; font-size: 13px; line-height: 1.3 }

.offers ul { gap: 4px; margin-top: 2px }
.offers li { display: grid; grid-template-columns: 1fr auto; align-items: center; padding: 3px 4px 3px 7px; border: 1px solid var(--rule); border-radius: 8px }
.offers li.booked { border-color: var(--cargo); background: color-mix(in srgb, var(--cargo) 10%, transparent) }
.offers strong { display: flex; align-items: center; gap: 4px; white-space: nowrap }
.offers button { width: 4.2em; padding-inline: 0 }
.offers li small { grid-column: 1 / -1; color: var(--muted-foreground); font-size: 12px }

@media (max-width: 560px) {
  .offers ul { grid-template-columns: 1fr }
  .offers button { grid-row: span 2; width: 6em; min-height: 36px }
  .offers li small { grid-column: 1 }
}
