@import "stet/look";

/* Blue leaves green, amber and red free to say how a fact fared. */
@palette { color: #1f5aa6 }

:root {
  --night: #10233f;
  --signal: #fbbf24;
  --primary-tint: color-mix(in oklab, var(--primary-text) 14%, var(--card));
}

/* Everything here is spaced by its parent's gap. */
h1, h2, h3, p { margin-block: 0 }
hgroup > p { margin-top: .25rem }
.flow > h1 { margin-bottom: 1rem }
.list:empty { display: none }
.list > li { column-gap: .625rem }

.shell { background: color-mix(in oklab, var(--primary) 4%, var(--background)) }
.columns { --column-width: 21rem; gap: 1.25rem }

/* People type names and titles, which may be one long word. */
main, dialog { overflow-wrap: anywhere }

/* On a phone, the message form needs the room that the bar at the bottom would take. */
@media (width < 48rem) {
  .shell:has(.room) > header > nav { display: none }
}

.form-dialog { width: 36rem }

/* A dialog that's drawn in a list's row would get the row's gray for these. */
.form-dialog small:is(.field-error, .danger) { color: var(--destructive) }

.sign-in { width: 100%; max-width: 24rem; margin-inline: auto }
.signed-out { visibility: hidden }
.sign-in-again { width: 26rem; border: 0; background: none; box-shadow: none }
.sign-in-again[open] { display: grid; gap: 1rem }
.sign-in-again > .row { order: -1 }
.sign-in-again::backdrop { background: var(--background) }
fieldset[name=code] { display: contents }

/* Text that someone typed keeps its line breaks. */
.typed { white-space: pre-line }

.card > header { display: flex; flex-wrap: wrap; align-items: center; justify-content: space-between; gap: .5rem }

/* A fact's outcome colors its badge, its bar and its timeline. */
.outcome-on_time { --outcome: light-dark(#15703a, #5bd389) }
.outcome-late { --outcome: light-dark(#9a5400, #f5b14c) }
.outcome-overdue { --outcome: light-dark(#b91c1c, #ff8f87) }
.outcome-open { --outcome: var(--primary-text) }

.badge.outcome {
  flex: none;
  background: color-mix(in oklab, var(--outcome) 12%, var(--card));
  color: var(--outcome);
  font-size: .875rem;
  font-weight: 600;
  font-variant-numeric: tabular-nums;
}
