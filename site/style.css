@import "stet/look";

/* Navy and brass, on paper. Cash is always drawn in the first, and work in the second. */
@palette { color: #1f3a68; gray: warm }

:root {
  --font-size: 16px;
  --font-heading: Charter, Georgia, "Liberation Serif", serif;
  --radius: 8px;
  --background: light-dark(#fcfaf5, #15161a);
  --cash: light-dark(#27497f, #8fb0e8);
  --work: light-dark(#b9821c, #dfae52);
}

h1 { font-size: 2rem }
h2 { font-size: 1.4rem }
main { overflow-wrap: anywhere }
.shell > header { border-top: 4px solid var(--cash) }
.brand { font-family: var(--font-heading); font-size: 1.2rem }
.brand svg { color: var(--work); fill: currentColor }

/* Forms */
.form-card { max-width: 34rem }
.form-dialog { width: 32rem }
.form-dialog > h2 { margin-bottom: 1rem }
.field-row { display: grid; grid-template-columns: repeat(auto-fit, minmax(9rem, 1fr)); gap: 1rem }

.chore-text { display: grid; gap: 0.1rem }

/* Signing in */
.doorway { padding-top: 8vh }
.sign-in { width: 100%; max-width: 24rem; margin-inline: auto }
.signed-out { visibility: hidden }
.sign-in-again { width: 26rem; border: 0; background: none; box-shadow: none }
.sign-in-again[open] { display: grid; gap: 1rem }
.sign-in-again > .row { order: -1 }
.sign-in-again::backdrop { background: var(--background) }
fieldset[name=code] { display: contents }
