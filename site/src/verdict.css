.clue { font-size: 1.25rem; line-height: 1.45 }
dl { display: grid; grid-template-columns: minmax(0, 1fr); gap: 0.25rem; margin: 0 }
dt { color: var(--muted-foreground); font-size: 0.85rem; font-weight: 400 }
dd { margin: 0 0 0.35rem }
.alert { overflow-wrap: anywhere }
