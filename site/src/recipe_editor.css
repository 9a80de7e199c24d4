section { --gap: 0.75rem; outline: 0 }
.step { display: grid; grid-template-columns: minmax(0, 1fr); gap: 0.6rem; padding: 0.75rem 1rem 1rem }
header { display: flex; flex-wrap: nowrap; margin: 0; align-items: start; gap: 0.6rem }
.made { display: flex; flex-wrap: wrap; align-items: center; gap: 0.6rem; min-width: 0; min-height: 2rem }
header strong { min-width: 5rem; white-space: nowrap }
header button { flex: none; margin-inline-start: auto }
.controls { display: flex; flex-wrap: wrap; align-items: end; gap: 0.6rem 0.75rem }
.controls > :global(*) { flex: 1 1 7.5rem; min-width: 0 }
.controls > .resize { --gap: 0.25rem; flex: none }
