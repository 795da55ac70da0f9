@import "stet/look";

@palette { color: #3d7a4e; gray: warm }

/* Each kind of hour has one color wherever it's drawn. */
:root {
  --font-size: 0.9375rem;
  --radius: 0.75rem;
  --font-heading: ui-rounded, "SF Pro Rounded", "Nunito", var(--font-sans);
  --background: light-dark(#fdfaf3, #171613);
  --worked: light-dark(#56a06b, #5cab73);
  --spare: light-dark(#b5dcb5, #37603f);
  --pooled: light-dark(#8cc3ea, #3a76a3);
  --given: light-dark(#f2b544, #c8902a);
  --remaining: light-dark(#e9e3d6, #3a3731);
}

/* Signing in */
.doorstep { padding-top: 10vh; max-width: 27rem }
.doorstep > hgroup { display: grid; gap: 0.5rem; justify-items: center; text-align: center }
.doorstep .brand { display: grid; gap: 0.5rem; justify-items: center; color: inherit; font: 700 1.75rem var(--font-heading); text-decoration: none }
.doorstep .brand svg { width: 4rem; height: 4rem; padding: 0.75rem; border-radius: 1.25rem; background: var(--spare); color: var(--primary-text) }
.doorstep > p { text-align: center }
.sign-in { width: 100%; max-width: 24rem; margin-inline: auto }
.signed-out { visibility: hidden }
.sign-in-again { width: 26rem; border: 0; background: none; box-shadow: none }
.sign-in-again[open] { display: grid; gap: 1rem }
.sign-in-again > .row { order: -1 }
.sign-in-again::backdrop { background: var(--background) }

/* Small parts. A dialog may be drawn in a table's cell, and mustn't take after it. */
dialog { text-align: start; white-space: normal; font-weight: normal }
blockquote { overflow-wrap: anywhere; border-inline-start: 3px solid var(--pooled); padding-inline-start: 0.75rem }
nav .badge { background: var(--primary); color: var(--primary-foreground) }
.card.stack { --gap: 0.875rem }
.stats.card { margin-bottom: 1.25rem }
.stats.card > div { border: 0; padding-top: 0 }
.decision { justify-content: end; flex-wrap: nowrap }
.pair { display: grid; grid-template-columns: repeat(2, minmax(0, 1fr)); gap: 1rem }
.two-lines { display: grid; justify-items: start; overflow-wrap: anywhere }
.with-badges { display: inline-flex; flex-wrap: wrap; align-items: center; gap: 0.25rem 0.5rem }
.with-icon { display: flex; align-items: center; gap: 0.75rem }
.with-icon svg { width: 2.25rem; height: 2.25rem; padding: 0.45rem; border-radius: 0.65rem }
.help .with-icon svg, .badge.pooled { background: color-mix(in srgb, var(--pooled) 40%, transparent); color: var(--foreground) }
.logged .with-icon svg, .shifts .with-icon svg { background: color-mix(in srgb, var(--worked) 30%, transparent) }
.giving .with-icon svg { background: color-mix(in srgb, var(--given) 40%, transparent) }
.first-steps { display: grid; gap: 1rem; padding-inline-start: 3rem; list-style: decimal }

/* Adding a family. The fields stay level when one has a message below it. */
.new-family { display: flex; flex-flow: row wrap; align-items: start; gap: 0.75rem }
.new-family > div { flex: 1 1 9rem; min-width: 0 }
.new-family > div:first-child { flex: 3 1 100% }
@media (min-width: 48rem) {
  .new-family > div:first-child { flex-basis: 12rem }
  .new-family > button { margin-top: 1.7rem }
}
@media (max-width: 47.99rem) { .new-family > button { width: 100% } }

/* A family's hours */
.family-columns { display: grid; grid-template-columns: minmax(0, 1fr); gap: 1rem; align-items: start }
.family-columns > aside > p { text-align: center }
@media (min-width: 64rem) {
  .family-columns { grid-template-columns: minmax(0, 1fr) 21rem }
  .family-columns > aside { order: 1 }
}
.standing h2 { font-size: 1.5rem }
.part-worked { --part: var(--worked) }
.part-pooled { --part: var(--pooled) }
.part-remaining { --part: var(--remaining) }
.part-given { --part: var(--given) }
.part-spare { --part: var(--spare) }
.hours-bar { position: relative; display: flex; height: 2.5rem; overflow: hidden; border-radius: 0.6rem; print-color-adjust: exact }
.hours-bar > span { background: var(--part); transition: width 0.4s }
.hours-bar .joints { position: absolute; inset: 0 -3px 0 0; background-image: linear-gradient(to left, var(--card) 3px, transparent 3px) }
.legend { display: flex; flex-wrap: wrap; gap: 0.25rem 1.25rem; margin: 0; padding: 0; list-style: none; color: var(--muted-foreground) }
.legend li { display: flex; align-items: center; gap: 0.4rem; margin: 0 }
.legend li::before { content: ""; width: 0.75rem; height: 0.75rem; border-radius: 0.2rem; background: var(--part) }

/* Shifts. On a phone, the buttons get a line of their own, and room for a thumb. */
.shifts .list > li { flex-wrap: wrap; align-items: center; overflow-wrap: anywhere }
.shifts .list > li > div:first-child { flex: 1 1 10rem }
.shifts .list small { white-space: normal }
.two-lines > .row-link { color: var(--primary-text); text-decoration: underline }
.sheet-cards { align-items: start; --column-width: 22rem }
.attendee { display: grid; grid-template-columns: minmax(0, 1fr) 5rem auto; align-items: center; gap: 0.25rem 0.5rem }
.attendee > .field-error { grid-column: 1 / -1; order: 1 }
.chooser > select { flex: 1 1 10rem; width: auto }
.chooser > .field-error { flex-basis: 100%; order: 1; color: var(--destructive) }
.places { flex: none }
.places > button:not(:first-child)[aria-pressed=true] { background: var(--primary); color: var(--primary-foreground) }
@media (max-width: 40rem) {
  .shift-filters { display: flex; width: 100% }
  .shift-filters > button { flex: 1 1 auto; height: auto; white-space: normal }
  .places { display: flex; width: 100% }
  .places > button { flex: 1; min-height: 2.75rem }
}

/* The pool */
.pool { align-items: start }
.askers { display: grid; gap: 1rem; margin: 0; padding: 0; list-style: none }
.askers li { display: grid; gap: 0.6rem; padding-top: 1rem; border-top: 1px solid var(--border) }
.askers a { font-weight: 600 }
.blocks { display: flex; flex-wrap: wrap; gap: 3px; print-color-adjust: exact }
.blocks span { display: grid; place-content: center; height: 2rem; border-radius: 0.35rem; background: var(--remaining); font-size: 0.75rem }
.blocks .pooled { background: var(--pooled) }
