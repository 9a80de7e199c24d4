form { max-width: none }
.entry { flex-wrap: nowrap; align-items: start; max-width: 26rem }
.entry > div { flex: 1 }
.tried { --gap: 0.4rem }
.tried del { max-width: 100%; height: auto; letter-spacing: 0.06em; white-space: normal; overflow-wrap: anywhere }
.misses:not(:has(del)), [role=status]:empty { position: absolute }
section { outline: 0 }
.entry input { width: 100% }
section > .row { margin-top: 1rem }
