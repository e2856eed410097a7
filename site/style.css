@import "stet/look";

/* Navy and brass, on paper. Cash is always drawn in the first, and work in the second. */
@palette { color: #1f3a68; gray: warm }

:root {
  --font-size: 16px;
  --font-heading: Charter, Georgia, "Liberation Serif", serif;
  --radius: 8px;
  --spacing: 4.5px;
  --background: light-dark(#fcfaf5, #15161a);
  --card: light-dark(white, #1c1e24);
  --cash: light-dark(#27497f, #8fb0e8);
  --work: light-dark(#b9821c, #dfae52);
}

h1 { font-size: 2rem }
h2 { font-size: 1.45rem }
h1, h2, h3 { font-family: var(--font-heading); letter-spacing: -0.01em }
main { overflow-wrap: anywhere }
.list small { white-space: normal }
.shell > header { border-top: 4px solid var(--cash) }
.brand { font-family: var(--font-heading); font-size: 1.2rem }
.brand svg { background: #1b3157; color: #ecc470; fill: currentColor }

/* Forms */
form > p { margin: 0 }
.cash-change, .consequence { min-height: 3em; font-weight: 600 }
.form-card { max-width: 34rem }
.form-dialog { width: 32rem }
.form-dialog > h2 { margin-bottom: 1rem }
.field-row { display: grid; grid-template-columns: repeat(auto-fit, minmax(9rem, 1fr)); gap: 1rem }

/* The banner on the first screen */
.welcome {
  display: grid;
  grid-template-columns: repeat(auto-fit, minmax(min(20rem, 100%), 1fr));
  align-items: center;
  gap: 1.5rem 3rem;
  padding: clamp(1.25rem, 4vw, 2.75rem);
  border-bottom: 5px solid #c9962f;
  border-radius: var(--radius);
  background: #1b3157;
  color: #d9e1f0;
}
.welcome h1 { font-size: clamp(1.9rem, 4.5vw, 3rem); line-height: 1.1; color: white }
.welcome em { display: block; color: #ecc470 }
.welcome p:not(:empty) { margin-top: 1rem; white-space: pre-line }
.welcome ol { display: grid; gap: 1rem; margin: 0; padding: 0; list-style: none; counter-reset: step }
.welcome li { display: grid; grid-template-columns: auto 1fr; column-gap: 1rem; margin: 0 }
.welcome li b { color: white }
.welcome li::before {
  content: counter(step);
  counter-increment: step;
  grid-row: span 2;
  align-self: center;
  width: 2.25rem;
  border: 1px solid;
  border-radius: 50%;
  color: #ecc470;
  font: 700 1.1rem/2.125rem var(--font-heading);
  text-align: center;
}

/* Evenings */
.month { --gap: 0.75rem; padding-top: 0.75rem }
.cards {
  display: grid;
  grid-template-columns: repeat(auto-fill, minmax(min(20rem, 100%), 1fr));
  gap: 1rem;
  margin: 0;
  padding: 0;
  list-style: none;
}
.cards > li { margin: 0 }
.evening-card { position: relative; display: flex; align-items: start; gap: 1rem; padding: 1rem }
.evening-card.booked { background: none; box-shadow: none }
.evening-card.booked .date-tile { filter: grayscale(1) }
.evening-card:hover { border-color: var(--cash) }
.evening-card > div { flex: 1; display: grid; justify-items: start; gap: 0.15rem }
.evening-card small:empty { display: none }
.covering { color: inherit; font-weight: 600; text-decoration: none }
.covering::after { content: ""; position: absolute; inset: 0 }
.price { font: 700 1.35rem/1.1 var(--font-heading); white-space: nowrap }
.date-tile {
  flex: none;
  display: grid;
  width: 3.5rem;
  overflow: hidden;
  border: 1px solid var(--border);
  border-radius: 6px;
  background: var(--card);
  text-align: center;
}
.date-tile span { background: #9c2b2e; color: white; font-size: 0.75rem; font-weight: 700; text-transform: uppercase }
.date-tile b { font: 700 1.6rem/1.5 var(--font-heading) }

.evening-choices .slots { display: grid; grid-template-columns: repeat(auto-fill, minmax(min(18rem, 100%), 1fr)); gap: 0.4rem }
.evening-choices label {
  display: flex;
  flex-wrap: nowrap;
  align-items: center;
  gap: 0.75rem;
  width: auto;
  padding: 0.4rem 0.75rem;
  border: 1px solid var(--border);
  border-radius: var(--radius);
  background: var(--card);
  cursor: pointer;
}
.evening-choices label:has(:checked) {
  border-color: var(--cash);
  background: color-mix(in srgb, var(--cash) 10%, var(--card));
}
.evening-choices label > span { flex: 1 }
.evening-choices label > b { white-space: nowrap }
.evening-choices label .muted { display: block; font-size: 0.875rem }
.evening-list ul { margin: 0; padding: 0; list-style: none; font-variant-numeric: tabular-nums }
.evening-list li { display: grid; grid-template-columns: 1fr auto; column-gap: 1rem; margin: 0; padding-block: 0.2rem }
.evening-list small { order: 1 }

/* Chores */
.chore-buttons { display: inline-flex }
.chore-buttons button { margin-inline: 0 }
.chore-text { display: grid; gap: 0.1rem }
.running-total {
  position: sticky;
  bottom: 4.75rem;
  padding: 0.6rem 1rem;
  border-radius: var(--radius);
  border: 1px dashed var(--input);
  background: var(--card);
  text-align: center;
}
.chore-choices { display: grid; gap: 0.5rem }
.chore-choices label {
  display: grid;
  grid-template-columns: auto 1fr auto;
  align-items: center;
  gap: 1rem;
  width: auto;
  padding: 0.8rem 1rem;
  border: 1px solid var(--border);
  border-radius: var(--radius);
  background: var(--card);
  cursor: pointer;
}
.chore-choices label:hover { border-color: var(--work) }
.chore-choices label:has(:checked) {
  border-color: var(--work);
  background: color-mix(in srgb, var(--work) 12%, var(--card));
}

/* Offers */
.snags > div { flex: 1 }
.snags details { border: 0 }
.badges { --gap: 0.35rem; margin-top: 0.35rem }
h1 .badge { font-family: var(--font-sans); letter-spacing: 0; vertical-align: middle }
.with-bill { display: grid; gap: 2rem 3rem; align-items: start; max-width: none }
.with-bill > aside > :is(button, .button) { width: 100% }
.with-bill > .form-error { grid-column: 1 / -1 }
@media (min-width: 56rem) {
  .with-bill { grid-template: auto 1fr / minmax(0, 1fr) 23rem }
  .with-bill > aside { grid-area: 1 / 2 / span 2 }
}
@media (min-width: 56rem) and (min-height: 54rem) {
  .with-bill > aside { position: sticky; top: 4.5rem }
}
.pledges li > div { flex: 1 1 12rem }
.bill { display: grid; gap: 0.5rem; margin: 0; font-variant-numeric: tabular-nums }
.bill > div { display: flex; align-items: baseline; justify-content: space-between; gap: 1rem }
.bill dd { margin: 0; white-space: nowrap }
.bill > :last-child { padding-top: 0.6rem; border-top: 3px double var(--input) }
.bill > :last-child dt { color: inherit; font-weight: 600 }
.bill > :last-child dd { font: 700 1.8rem/1.1 var(--font-heading) }

.work { --color: var(--work) }
.cash { --color: var(--cash) }
.bar { display: flex; height: 0.75rem; overflow: hidden; border-radius: 3px; background: var(--secondary) }
.bar span { background: var(--color); transition: width 0.2s; print-color-adjust: exact }
.legend { display: flex; justify-content: space-between; margin-top: 0.4rem; font-size: 0.85rem }
.legend span::before { content: "■ " / ""; color: var(--color) }

/* The cards in a row share their grid's rows, so that their bars line up. */
.rival { display: grid; grid-row: span 5; grid-template-rows: subgrid }
.rival p, .history p, .legend { margin-bottom: 0 }
.rival h3 { font-size: 1.25rem }
.rival h3 a { color: inherit }
.gauge .row { --gap: 0.5rem; min-height: 1.75rem; margin-bottom: 0.3rem }
.rival-chores p { margin: 0 }
.together { padding-bottom: 0.6rem; border-bottom: 1px solid var(--border); font-weight: 600 }
.rival-chores { display: grid; align-content: start; gap: 0.4rem }

.history { margin: 0; padding: 0 0 0 0.3rem; list-style: none }
.history li { position: relative; margin: 0; padding: 0 0 1rem 1.25rem; border-left: 2px solid var(--border) }
.history li:last-child { border-color: transparent }
.history li::before {
  content: "";
  position: absolute;
  inset: 0.4rem auto auto -6px;
  width: 10px;
  height: 10px;
  border-radius: 50%;
  background: var(--input);
}

/* The desk */
.stats > div { border-top: 4px solid var(--color) }
:is(.undecided, .unchecked, .other-evenings) li { align-items: center }

/* Signing in */
.sign-in form > button, .sign-in > button { width: 100% }
.way-back { margin-inline: auto; text-align: center }
.doorway { padding-top: 8vh }
.sign-in { width: 100%; max-width: 24rem; margin-inline: auto }
.signed-out { visibility: hidden }
.sign-in-again { width: 26rem; border: 0; background: none; box-shadow: none }
.sign-in-again[open] { display: grid; gap: 1rem }
.sign-in-again > .row { order: -1 }
.sign-in-again::backdrop { background: var(--background) }
fieldset[name=code] { display: contents }
