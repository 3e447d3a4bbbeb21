.next-goal { padding-block: 10px }

/* A card can be above the bars, so its height mustn't follow the forecast. The badge's column has
   room for its longest words, and a target's figures stay on one line. */
header { display: grid; grid-template-columns: 1fr 120px; align-items: center; gap: 8px }
.badge { justify-self: end; white-space: nowrap }
h3 { font-size: 15px }

.charter { margin: 8px 0 0; padding: 0; list-style: none }
.charter li { margin: 0; padding: 10px 0; border-top: 1px solid var(--rule) }

.targets { display: grid; grid-template-columns: repeat(auto-fit, minmax(170px, 1fr)); gap: 4px 14px; margin-top: 6px }
.target { --fill: var(--down); display: grid; gap: 2px }
.target.met { --fill: var(--up) }
.target small { color: var(--muted-foreground); font-size: 12px; white-space: nowrap }

progress { width: 100% }
progress::-webkit-progress-value { background: var(--fill) }
progress::-moz-progress-bar { background: var(--fill) }
