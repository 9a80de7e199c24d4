main {
  display: grid;
  grid-template-columns: minmax(0, 36rem) 24rem;
  place-content: center;
  gap: 1.75rem 4rem;
  min-height: 100dvh;
  padding: 2rem 1.25rem;
}
main > :global(*) { margin: 0 }
h1 { font-size: clamp(2rem, 6vw, 3rem); line-height: 1.1 }
.pitch .muted { font-size: 1.1rem }
.brand { font-weight: 700 }
.form { grid-row: span 2; align-self: center }

@media (width < 60rem) {
  main { grid-template-columns: minmax(0, 30rem) }
  .form { grid-row: auto }
  .form :global(.sign-in) { max-width: none }
}
