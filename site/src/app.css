main { max-width: 1560px; margin: 0 auto; padding: 0 20px 24px }

.layout {
  display: grid;
  grid-template-columns: minmax(0, 10fr) minmax(0, 11fr);
  gap: 16px;
  align-items: start;
}

.unreadable { margin-bottom: 12px }
.unreadable.over { visibility: hidden }
.column { display: grid; grid-template-columns: minmax(0, 1fr); gap: 12px }
.picture { position: relative; padding: 0; overflow: hidden }

.welcome { padding: 10px 14px; font-size: 13px; line-height: 1.35 }
.welcome h2 { margin-bottom: 2px; font-size: 17px }

/* Where there's room, the welcome sits in the sky. */
@media (min-width: 1200px) {
  .welcome {
    position: absolute;
    top: 12px;
    left: 12px;
    width: min(48%, 320px);
    border-radius: 8px;
    background: color-mix(in srgb, var(--panel) 90%, transparent);
  }
}

/* Beside the bars, the browser mustn't scroll the page to follow advice that grows or shrinks. */
@media (width > 960px) { .column:first-child { overflow-anchor: none } }

@media (max-width: 960px) {
  main { padding: 0 8px 16px }
  .layout { grid-template-columns: minmax(0, 1fr); gap: 12px }
}
