.lane { position: relative; height: 86px; margin-top: 16px; cursor: crosshair; touch-action: pan-y; user-select: none }
.down_fare { --bar: var(--down) }
.up_fare { --bar: var(--up) }
.trips { --bar: var(--input); height: 36px }

.zero { position: absolute; inset-inline: 0; border-top: 1px solid var(--input) }
/* The margin keeps a bar that takes the focus clear of the loads' forecast. */
.hour { position: relative; scroll-margin-bottom: 80px }
/* An hour reaches above its lane, so that its outline and focus ring go round the tallest bar's
   figure. A press up there doesn't draw. */
.hour { margin-top: -14px; border-top: 14px solid transparent; pointer-events: none }
.hour::after { content: ""; position: absolute; inset: 0; pointer-events: auto }
.hour.booked { border-radius: 4px; box-shadow: 0 0 0 1px var(--cargo) }
.hour:focus-visible { outline-offset: -1px }
.hour[aria-readonly="true"] { opacity: 0.4; cursor: not-allowed }

.bar { position: absolute; inset-inline: 12%; border-radius: 3px 3px 0 0; background: var(--bar) }
.bar.paid { border-radius: 0 0 3px 3px; background: var(--paid); color: var(--paid) }
.bar span { position: absolute; inset: auto -6px 100%; font-size: 11px; font-weight: 600; line-height: 14px; text-align: center }

@media (max-width: 560px) { .bar span { font-size: 9px } }
