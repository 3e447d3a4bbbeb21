.weighbridge { min-height: 88px; padding: 10px 16px 12px }
.beam { display: grid; grid-template-columns: auto 1fr 15.5em; align-items: center; gap: 4px 10px; margin-top: 4px; font-size: 13px }
.beam p { font-variant-numeric: tabular-nums; white-space: nowrap }
.pan { display: flex; height: 16px; border-radius: 3px; overflow: hidden }
.pan > :global(*) { transition: width 0.2s }

.down { background: var(--down) }
.up { background: var(--up) }
.margin { background: repeating-linear-gradient(135deg, var(--input) 0 2px, transparent 2px 5px) }

.water { background: var(--water) }

/* Here it's above the bars, so it has to be as tall with no trip as with one. */
@media (max-width: 560px) {
  .weighbridge { min-height: 110px }
  .caption small { flex-basis: 100% }
}

@media (width < 340px) { .weighbridge { min-height: 128px } }
