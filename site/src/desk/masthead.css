header {
  position: sticky;
  top: 0;
  z-index: 2;
  display: flex;
  flex-wrap: wrap;
  align-items: center;
  gap: 4px 24px;
  padding: 10px 0;
  background: var(--paper);
}

h1 { font-size: 24px; color: var(--primary-text) }

.almanac { display: flex; flex: 1; align-items: center; gap: 16px; font-size: 16px; white-space: nowrap; font-variant-numeric: tabular-nums }
.weather { display: inline-flex; align-items: center; gap: 5px }
.controls { display: flex; align-items: center; gap: 8px }

/* These have room to spare, so that the bar doesn't gain a row and move the page as the day runs. */
.cash { min-width: 10ch }
.play { min-width: max(136px, 9.25em) }

/* On a narrow screen the title scrolls away, and the controls stay. */
@media (max-width: 960px) {
  header { top: -40px }
  h1 { flex-basis: 100%; line-height: 30px }
}

@media (max-width: 560px) {
  .almanac, .controls { flex-basis: 100%; justify-content: space-between; gap: 6px }
  .cash { min-width: 0 }
  .play { flex: 1; min-width: 0 }
}
