.census { display: grid; gap: 14px }
h3 { font-size: 15px }
small { color: var(--muted-foreground); font-size: 12px }

.row-of-hours { display: grid; grid-template-columns: 8.5em minmax(0, 1fr); align-items: end; border-bottom: 1px solid var(--rule) }
.axis small { text-align: center }
.label { display: grid; padding-block: 3px; line-height: 1.25 }

.bars { height: 42px }
.hour { display: flex; flex-direction: column-reverse; padding-inline: 1px }
.usual { background: var(--coat); opacity: 0.4 }
.habit { background: var(--coat) }

@media (max-width: 560px) { .axis small:nth-child(even) { visibility: hidden } }
