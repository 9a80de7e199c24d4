@import "stet/look";

/* Blue ink on newsprint. */
@palette { color: #27479e; gray: warm }

:root {
  --radius: 6px;
  --font-size: 15px;
  --font-heading: "Iowan Old Style", Charter, Georgia, "Liberation Serif", serif;
}

.logo { width: 1.6rem; height: 1.6rem; flex: none }
.brand { font-family: var(--font-heading); font-size: 1.2rem }
.account { color: inherit; text-decoration: none }

.sign-in { width: 100%; max-width: 24rem; margin-inline: auto }
.signed-out { visibility: hidden }
.sign-in-again { width: 26rem; border: 0; background: none; box-shadow: none }
.sign-in-again[open] { display: grid; gap: 1rem }
.sign-in-again > .row { order: -1 }
.sign-in-again::backdrop { background: var(--background) }
fieldset[name=code] { display: contents }
