.composer { display: grid; grid-template-columns: minmax(0, 1fr) 23rem; gap: 2.5rem; align-items: start; max-width: none }

/* A complaint may spell out a long piece. */
.composer :global(:is(p, [role=alert])) { overflow-wrap: anywhere }

.fields { --gap: 1.25rem }
.fields :global(input.clue) { height: auto; padding-block: 0.55rem; font-size: 1.25rem }
aside { position: sticky; top: 5rem; gap: 1rem; padding: 1.25rem }

@media (width < 60rem) {
  .composer { grid-template-columns: minmax(0, 1fr); gap: 1.5rem }
  aside { position: static }
}
