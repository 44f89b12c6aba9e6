@import "stet/look";

@palette { color: #1d4f91; gray: cool }

:root {
  --radius: 0.5rem;
  --bad: light-dark(#c62828, #ff7b72);
  --good: light-dark(#2e8b6a, #56c596);
  --undecided: light-dark(#d48806, #e3b341);
}

.form { max-width: 38rem }
.field-group { display: grid; gap: 0.375rem; align-content: start }
.field-group [role=combobox]:not(.multi-select *) { width: 100%; min-width: 0 }
.badges { display: flex; flex-wrap: wrap; gap: 0.25rem }
.aside { display: block; color: var(--muted-foreground); overflow-wrap: anywhere }
.unit-link { font-weight: 600; white-space: nowrap; text-decoration: none }
.unit-link:hover { text-decoration: underline }

.symptom-cards { display: grid; grid-template-columns: repeat(auto-fit, minmax(16rem, 1fr)); gap: 1rem }
.stats + .board { margin-top: 1.5rem }
.board, .findings { display: grid; grid-template-columns: minmax(0, 1fr); gap: 1rem; align-items: start }
@media (width >= 60rem) {
  .board { grid-template-columns: repeat(3, minmax(0, 1fr)) }
  .board > * { grid-row: 1 }
  .board > :last-child { grid-column: 1 / 3 }
  .board > :only-child { grid-column: 1 / -1 }
}

.masthead { display: grid; justify-items: center; gap: 0.25rem; margin-top: 8vh; text-align: center }
.masthead svg { width: 3rem; height: 3rem; color: var(--primary-text) }
.masthead strong { font-size: 1.75rem; letter-spacing: -0.02em }
.account-link { color: inherit; text-decoration: none; --gap: 0.5rem }

/* The bar has the yellow of a road's center line. On a tablet it has no room for the names. */
.shell > header { box-shadow: inset 0 3px #f5b301; white-space: nowrap }
.shell > header .row { flex-wrap: nowrap }
.account-name { max-width: 10rem; overflow: hidden; text-overflow: ellipsis }
@media (width < 66rem) { .account-name { display: none } }
@media (40rem < width < 56rem) { .brand span { display: none } }

/* A phone has the links in a bar at the bottom, which would cover a refusal that's scrolled to. */
@media (width <= 40rem) { html { scroll-padding-bottom: 5rem } }

.sign-in { width: 100%; max-width: 24rem; margin-inline: auto }
.signed-out { visibility: hidden }
.sign-in-again { width: 26rem; border: 0; background: none; box-shadow: none }
.sign-in-again[open] { display: grid; gap: 1rem }
.sign-in-again > .row { order: -1 }
.sign-in-again::backdrop { background: var(--background) }
