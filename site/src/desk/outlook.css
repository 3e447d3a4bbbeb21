.outlook { display: flex; align-items: center; gap: 0 20px; padding-block: 6px }
h2 { font-size: 17px; white-space: nowrap }
dl { display: grid; flex: 1; grid-template-columns: repeat(4, 1fr); gap: 12px; margin: 0 }
dl > div { display: block }
dt { color: var(--muted-foreground); font-size: 12px; white-space: nowrap }
dd { margin: 0; font-size: 20px; font-weight: 600; line-height: 1.2; font-variant-numeric: tabular-nums; white-space: nowrap }
[data-tip] dt { text-decoration: underline dotted }

@media (max-width: 560px) {
  .outlook { display: block }
  h2 { font-size: 15px }
  dl { gap: 8px }
  dd { font-size: 17px }
}
