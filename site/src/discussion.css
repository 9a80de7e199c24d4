.note { padding: 0.6rem 1rem; border-inline-start: 3px solid var(--primary); background: var(--muted); color: inherit }
.note p, .text { margin: 0; white-space: pre-line; overflow-wrap: anywhere }
.thread { display: grid; gap: 1.1rem; margin-block: 1.25rem; padding: 0; list-style: none; outline: 0 }
.thread:empty { display: none }
li { display: flex; align-items: start; gap: 0.75rem; margin: 0 }
li > div { flex: 1; min-width: 0 }
.byline { display: flex; flex-wrap: wrap; align-items: baseline; gap: 0 0.5rem; margin: 0 0 0.15rem; font-size: 0.9rem }
.byline :global(time) { margin-inline-start: auto }
form { max-width: none; gap: 0.75rem }
