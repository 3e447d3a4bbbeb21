/* The picture's colors. Each part names its daytime color as --day, and the night is mixed in. */
.scene { display: block; width: 100%; font-family: var(--font-heading) }
.scene * { --lit: color-mix(in oklab, var(--day), #111a3c var(--night)) }
.scene :where(path, rect, circle, ellipse):where(:not([fill])) { fill: var(--lit) }

.scene .stars, .scene .clouds { --day: #fff }
.scene .stars circle { fill: #fff }
.scene .sun circle { fill: #ffe9a8 }
.scene .overcast { --day: #8793a3; opacity: 0.75 }
.scene .clouds { opacity: 0.85 }
.scene .gulls { fill: none; stroke: #44546a; stroke-width: 1.5; stroke-linecap: round }
.scene .rain { stroke: #e8f2fb; stroke-width: 1.3; opacity: 0.6 }

.scene .far-sea { --day: #7db6cf }
.scene .far-hills { --day: #9dbdb0 }
.scene .hill { --day: #9dbb6c }
.scene .hill-shade { --day: #86a95f }
.scene .meadow { --day: #789d58 }
.scene .leaves { --day: #3f7250 }
.scene .sea { --day: #3f86ad }
.scene .waves path { --day: #a9d6e8; fill: none; stroke: var(--lit); stroke-width: 1.5 }

.scene .rock { --day: #c9bda6 }
.scene .rock-shade { --day: #9a8f7e }
.scene .wall, .scene .paint-0 { --day: #fbf1da }
.scene .paint-1 { --day: #f0c987 }
.scene .paint-2 { --day: #c9dde0 }
.scene .paint-3 { --day: #efb9a4 }
.scene .tiles { --day: #bf5b3f }
.scene .slate { --day: #566478 }
.scene .timber { --day: #5d4432 }
.scene .copper { --day: #3f9d94 }
.scene .blossom { --day: #e87d9c }
.scene .smoke { --day: #fff; opacity: 0.7 }
.scene .window { fill: color-mix(in oklab, #5a7088, #ffd86b min(var(--night) * 2.6, 100%)) }

.scene :is(.track-bed, .sleepers, .rail, .cable, .stairs, .steps, .pipe, .trickle, .stream, .frame),
.scene .pulley * { fill: none; stroke: var(--lit); stroke-linejoin: round }
.scene .track-bed { --day: #d6c9ab; stroke-width: 19 }
.scene .sleepers { --day: #86694d; stroke-width: 13; stroke-dasharray: 3 6 }
.scene .rail { --day: #59565a; stroke-width: 3 }
.scene .cable { --day: #17171b; stroke-width: 1.2; translate: 0 -4px }
.scene .pulley * { --day: #33343c; stroke-width: 2.2 }
.scene .stairs { --day: #e6dabd; stroke-width: 10 }
.scene .steps { --day: #b0a285; stroke-width: 10; stroke-dasharray: 1.5 4.5 }
.scene .pipe { --day: #33343c; stroke-width: 8 }
.scene .water { fill: #45a9f0 }
.scene .trickle { stroke: #8fd2ff; stroke-width: 2; stroke-dasharray: 2 5; stroke-linecap: round }
.scene .stream { stroke: #45a9f0; stroke-width: 5 }

.scene .car.red { --livery: #b8402f }
.scene .car.green { --livery: #1f5c54 }
.scene .livery { fill: var(--livery) }
.scene .frame { stroke: var(--livery); stroke-width: 3 }
.scene .tank { --day: #e9e6dc }
.scene .wheel { fill: #26262c }
.scene .cabin { fill: color-mix(in oklab, #fdf6e3, #ffd86b var(--night)) }

/* Riders are only half dimmed at night, so that they can still be told apart. */
.scene .coat { fill: color-mix(in oklab, var(--coat), #fff calc(var(--night) / 5)) }
.scene .cargo-piano { --coat: #3b2a3f }
.scene .cargo-boiler { --coat: #c2622d }
.scene .cargo-bell { --coat: #e0a81e }
.scene .skin { fill: #e9b88f }

.scene text { text-anchor: middle; font-weight: 700 }
.scene .plaque { --day: #1f5c54 }
.scene .sign { fill: #fbf1da; font-size: 12px; letter-spacing: 1.5px }
.scene .gauge { fill: #fff; font-size: 19px }
.scene .callout { fill: #fff; font-size: 18px; stroke: #24323f; stroke-width: 4; stroke-linejoin: round; paint-order: stroke }
.scene .buckets { stroke: #17629c }

@media (prefers-reduced-motion: no-preference) {
  .scene .clouds { animation: drift 40s ease-in-out infinite alternate }
  .scene .waves { animation: drift 9s ease-in-out infinite alternate }
  .scene .boat { animation: rock 3s ease-in-out infinite alternate }
  .scene .trickle { animation: drip 0.7s linear infinite }
  .scene .rain { animation: fall 0.8s linear infinite }
}

@keyframes drift { to { translate: 40px 0 } }
@keyframes rock { from { rotate: -3deg } to { rotate: 3deg } }
@keyframes fall { to { translate: -4px 280px } }
@keyframes drip { to { stroke-dashoffset: -7 } }
