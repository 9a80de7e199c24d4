.toolbar { display: flex; flex-wrap: wrap; align-items: center; justify-content: space-between; gap: 0.75rem 2rem }
.filters { display: flex; flex: 0 1 30rem; flex-wrap: wrap; min-width: 0; gap: 0.5rem }
/* The order goes on a line of its own, sooner than cut off what the box says. */
.filters input { flex: 1 1 19em; min-width: 0 }
.filters select { width: auto }

.cards { display: grid; grid-template-columns: repeat(auto-fill, minmax(min(100%, 24rem), 1fr)); gap: 1rem; margin: 0; padding: 0; list-style: none }
.cards li { display: grid; margin: 0 }
a.card { display: flex; flex-direction: column; gap: 0.25rem; color: inherit; text-decoration: none }
a.card > * { margin: 0 }
a.card:hover { border-color: var(--primary) }
.clue { font-size: 1.3rem; line-height: 1.35 }
.answer { color: var(--primary-text); font-weight: 600; overflow-wrap: anywhere }
.byline, .figures { font-size: 0.9rem }
a.card > .figures { --gap: 0.25rem 1rem; margin-top: auto; padding-top: 0.75rem }
