.difficulty { display: inline-flex; align-items: center; gap: 0.5em; font-weight: 600; white-space: nowrap }
.muted { font-weight: 400 }
.pips { display: inline-flex; gap: 2px }
.pips span { width: 0.68em; height: 0.68em; border: 1px solid var(--input) }
.pips .filled { border-color: var(--foreground); background: var(--foreground) }
