.handbook { display: grid; gap: 10px; width: min(38rem, 94vw); max-width: none; background: var(--panel) }
.handbook > :global(*) { margin: 0 }
p { color: var(--foreground) }
h2 { font-size: 24px; outline: none }
footer { display: flex; justify-content: space-between; gap: 8px }
