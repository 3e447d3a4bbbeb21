header {
  position: sticky;
  top: 0;
  z-index: 2;
  display: flex;
  flex-wrap: wrap;
  align-items: center;
  gap: 4px 24px;
  padding: 10px 0;
  background: var(--paper);
}

h1 { font-size: 24px; color: var(--primary-text) }

.almanac { display: flex; flex: 1; align-items: center; gap: 16px; font-size: 16px; white-space: nowrap; font-variant-numeric: tabular-nums }
.weather { display: inline-flex; align-items: center; gap: 5px }
.controls { display: flex; align-items: center; gap: 8px }

/* These have room to spare, so that the bar doesn't gain a row and move the page as the day runs. */
.cash { min-width: 10ch }
.play { min-width: max(136px, 9.25em) }

/* On a narrow screen the title scrolls away, and the controls stay. */
@media (max-width: 960px) {
  header { top: -40px }
  h1 { flex-basis: 100%; line-height: 30px }
}

@media (max-width: 560px) {
  .almanac, .controls { flex-basis: 100%; justify-content: space-between; gap: 6px }
  .almanac { flex-wrap: wrap; row-gap: 0 }
  .cash { min-width: 0 }
  .play { flex: 1; min-width: 0 }
}

/* On a phone every button is at least 44 px each way, and the speeds take no more than that. */
@media (max-width: 560px) and (pointer: coarse) {
  .controls button { min-width: 44px; min-height: 44px }
  .segmented { gap: 0; padding: 0 }
  .segmented button { padding-inline: 0 }
}

/* The main button gets the room that's left, and at the narrowest its words take two lines. */
@media (width < 400px) {
  .controls { gap: 4px }
  .play { padding: 0 4px; font-size: 14px; line-height: 1; white-space: normal }
  .play :global(svg) { display: none }
}
