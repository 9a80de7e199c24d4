li { flex-wrap: wrap }
.member { flex: 1 1 auto }
.actions { --gap: 0.5rem; flex: 0 1 auto }

@media (width < 40rem) {
  .member { flex-basis: 100% }
}
