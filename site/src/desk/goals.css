.next-goal { padding-block: 10px }
header { display: flex; align-items: center; justify-content: space-between; gap: 8px }
h3 { font-size: 15px }

.charter { margin: 8px 0 0; padding: 0; list-style: none }
.charter li { margin: 0; padding: 10px 0; border-top: 1px solid var(--rule) }

.targets { display: grid; grid-template-columns: repeat(auto-fit, minmax(150px, 1fr)); gap: 4px 14px; margin-top: 6px }
.target { --fill: var(--down); display: grid; gap: 2px }
.target.met { --fill: var(--up) }
.target small { color: var(--muted-foreground); font-size: 12px }

progress { width: 100% }
progress::-webkit-progress-value { background: var(--fill) }
progress::-moz-progress-bar { background: var(--fill) }
