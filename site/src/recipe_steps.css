.steps { margin: 0; padding: 0; list-style: none }
li { display: flex; flex-wrap: wrap; align-items: center; gap: 0.5rem 0.75rem; margin: 0; padding-block: 0.6rem }
li + li { border-top: 1px solid var(--border) }
p { flex: 1 1 9rem; min-width: 0; margin: 0; overflow-wrap: anywhere }
li > :global(.squares) { margin-inline-start: auto }
