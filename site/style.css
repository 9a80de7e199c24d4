@import "stet/look";

/* Blue ink on newsprint. */
@palette { color: #27479e; gray: warm }

:root {
  --radius: 6px;
  --font-size: 15px;
  --font-heading: "Iowan Old Style", Charter, Georgia, "Liberation Serif", serif;
  --grid-line: color-mix(in oklab, var(--foreground) 75%, var(--background));
}

/* Each of a recipe's words has a highlighter pen of its own. */
.word-1 { --word-tint: light-dark(#fdeaa0, #5c4a0c) }
.word-2 { --word-tint: light-dark(#c9e4fb, #1c4468) }
.word-3 { --word-tint: light-dark(#cdeec6, #24512a) }
.word-4 { --word-tint: light-dark(#fbd3dd, #682a3e) }
.word-5 { --word-tint: light-dark(#e1d7fa, #45357a) }
.word-6 { --word-tint: light-dark(#fdd9b5, #6a3a12) }

.reading { max-width: 50rem; outline: 0 }
.sheet { display: grid; gap: 1.25rem; padding: clamp(1rem, 4vw, 2rem) }
.sheet > *, .sheet > header > * { margin: 0 }
.sheet > header { justify-content: space-between }
.clue { font-family: var(--font-heading); font-weight: 400; letter-spacing: 0; overflow-wrap: anywhere }
h1.clue { font-size: clamp(1.45rem, 4.5vw, 2rem); line-height: 1.35 }
.capitals { letter-spacing: 0.08em; text-transform: uppercase }
.capitals::placeholder { letter-spacing: normal; text-transform: none }

.step-number {
  display: grid;
  flex: none;
  place-items: center;
  width: 1.5rem;
  height: 1.5rem;
  border-radius: 50%;
  background: var(--foreground);
  color: var(--background);
  font-size: 0.8rem;
  font-weight: 600;
}

.logo { width: 1.6rem; height: 1.6rem; flex: none }
.brand { font-family: var(--font-heading); font-size: 1.2rem }

/* Whatever shows a member's name, which may be one long word or a tall pile of accents. */
.named, .avatar, .toast, dialog h2 { min-width: 0; overflow: clip; overflow-wrap: anywhere }

/* Her own name gets what's left of the header, and is cut short. */
.shell > header > .row { flex: 1 1 0; flex-wrap: nowrap; justify-content: end; gap: 0 }
.account { display: grid; grid-template-columns: auto; grid-auto-flow: column; grid-auto-columns: minmax(0, max-content); gap: 0.5rem; color: inherit; text-decoration: none }
.account .named { max-width: 16rem; white-space: nowrap; text-overflow: ellipsis }

.sign-in { width: 100%; max-width: 24rem; margin-inline: auto }
.signed-out { visibility: hidden }
.sign-in-again { width: 26rem; border: 0; background: none; box-shadow: none }
.sign-in-again[open] { display: grid; gap: 1rem }
.sign-in-again > .row { order: -1 }
.sign-in-again::backdrop { background: var(--background) }
fieldset[name=code] { display: contents }
