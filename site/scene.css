/* The picture's colors. Each part names its daytime color as --day, and the night is mixed in. */
.scene { display: block; width: 100%; font-family: var(--font-heading) }
.scene * { --lit: color-mix(in oklab, var(--day), #111a3c var(--night)) }
.scene :where(path, rect, circle, ellipse):where(:not([fill])) { fill: var(--lit) }

.scene .stars, .scene .clouds { --day: #fff }
.scene .stars circle { fill: #fff }
.scene .sun circle { fill: #ffe9a8 }
.scene .overcast { --day: #8793a3; opacity: 0.75 }
.scene .clouds { opacity: 0.85 }
.scene .gulls { fill: none; stroke: #44546a; stroke-width: 1.5; stroke-linecap: round }
.scene .rain { stroke: #e8f2fb; stroke-width: 1.3; opacity: 0.6 }

.scene .far-sea { --day: #7db6cf }
.scene .far-hills { --day: #9dbdb0 }
.scene .hill { --day: #9dbb6c }
.scene .hill-shade { --day: #86a95f }
.scene .meadow { --day: #789d58 }
.scene .leaves { --day: #3f7250 }
.scene .sea { --day: #3f86ad }
.scene .waves path { --day: #a9d6e8; fill: none; stroke: var(--lit); stroke-width: 1.5 }

.scene .rock { --day: #c9bda6 }
.scene .rock-shade { --day: #9a8f7e }
.scene .wall, .scene .paint-0 { --day: #fbf1da }
.scene .paint-1 { --day: #f0c987 }
.scene .paint-2 { --day: #c9dde0 }
.scene .paint-3 { --day: #efb9a4 }
.scene .tiles { --day: #bf5b3f }
.scene .slate { --day: #566478 }
.scene .timber { --day: #5d4432 }
.scene .window { fill: color-mix(in oklab, #5a7088, #ffd86b calc(var(--night) * 1.66)) }

@media (prefers-reduced-motion: no-preference) {
  .scene .clouds { animation: drift 40s ease-in-out infinite alternate }
  .scene .waves { animation: drift 9s ease-in-out infinite alternate }
  .scene .boat { animation: rock 3s ease-in-out infinite alternate }
  .scene .rain { animation: fall 0.8s linear infinite }
}

@keyframes drift { to { translate: 40px 0 } }
@keyframes rock { from { rotate: -3deg } to { rotate: 3deg } }
@keyframes fall { to { translate: -4px 280px } }
