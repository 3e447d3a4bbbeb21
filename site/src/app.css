main { max-width: 1560px; margin: 0 auto; padding: 0 20px 24px }

.layout {
  display: grid;
  grid-template-columns: minmax(0, 10fr) minmax(0, 11fr);
  gap: 16px;
  align-items: start;
}

.column { display: grid; grid-template-columns: minmax(0, 1fr); gap: 12px }
.picture { padding: 0; overflow: hidden }

@media (max-width: 960px) {
  main { padding: 0 8px 16px }
  .layout { grid-template-columns: minmax(0, 1fr); gap: 12px }
}
