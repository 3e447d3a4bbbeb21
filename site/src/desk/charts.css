.weights { height: 108px; margin-top: 4px; cursor: pointer }
.pair { display: flex; gap: 1px; padding-inline: 10%; border-bottom: 1px solid var(--input) }
.weight { display: flex; flex: 1; flex-direction: column-reverse }
.weight > div { transition: height 0.15s }

.down { --fill: var(--down) }
.up { --fill: var(--up) }
.cargo { --fill: var(--cargo) }
.water { --fill: var(--water) }
.dry { --fill: color-mix(in srgb, var(--paid) 24%, transparent) }
.walked { --fill: repeating-linear-gradient(135deg, var(--rule) 0 2px, transparent 2px 4px) }
.weight > div, div.dry, .key::before { background: var(--fill) }
.key::before { content: ""; display: inline-block; width: 9px; height: 9px; margin-right: 4px; border-radius: 2px }

.levels { position: relative; height: 36px; margin: 4px 0 6px; border-bottom: 1px solid var(--input) }
.levels > * { position: absolute; inset: 0; width: 100%; height: 100% }
.levels path { fill: var(--water) }
