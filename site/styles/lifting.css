.lifting { display: grid; gap: 1rem 2.5rem }
@media (width >= 48rem) {
  .lifting { grid-template-columns: 10rem minmax(0, 1fr); align-items: start }
}
@media (width < 48rem) {
  .lifting .close-up :is(.faded, .gap) { display: none }
  .lifting .close-up > .pile > ol { border: 0 }
}
form.lift {
  display: flex;
  flex-direction: column;
  align-items: stretch;
  gap: 1.25rem;
  max-width: none;
}
.lift > .block { margin: 0; padding: 0 }
.suggestions { display: flex; flex-wrap: wrap; gap: .5rem }
.suggestions > h2 { flex-basis: 100%; font-size: 1rem }
.suggestions > button, .report-bar > button, .lifting form > button {
  min-height: 3rem;
  padding-inline: 1rem;
}
.lift [aria-pressed=true] { background: var(--primary); color: var(--primary-foreground) }

/* A tap anywhere on a stack presses its button. */
.pile:has(.pick) { position: relative; border-radius: 3px }
.pile .pick { position: static; transform: none; scale: none; translate: none }
.pick::after { content: ""; position: absolute; inset: 0 }
.pile:has(.pick[aria-pressed=true]) {
  outline: 3px solid var(--ring);
  outline-offset: 2px;
  background: var(--selected);
}

.report-bar {
  position: sticky;
  bottom: calc(var(--look-bars) - 2.5rem);
  display: flex;
  flex-wrap: wrap;
  align-items: center;
  gap: .5rem 1rem;
  padding: .6rem .6rem .6rem 1rem;
  border: 1px solid var(--input);
  border-radius: 10px;
  background: var(--popover);
  box-shadow: 0 6px 24px rgb(0 0 0 / .2);
}
.report-bar > p { flex: 1 1 7rem; max-width: none; margin: 0; font-size: 1rem }
.report-bar > .changed { flex-basis: 100% }
/* A refusal has to be seen wherever the driver has scrolled to, and not only at the form's end. */
.lift > .form-error {
  position: fixed;
  inset: 4rem 1rem auto;
  z-index: 5;
  max-width: 40rem;
  margin: 0 auto;
  padding: 1rem;
  border: 2px solid var(--destructive);
  border-radius: 10px;
  background: var(--destructive-soft);
  box-shadow: 0 6px 24px rgb(0 0 0 / .3);
  font-size: 1rem;
  font-weight: 600;
}
.changed { display: flex; flex-wrap: wrap; gap: .25rem .75rem }

.trucks {
  display: grid;
  grid-template-columns: repeat(auto-fill, minmax(min(22rem, 100%), 1fr));
  gap: 1rem;
  max-width: none;
  padding: 0;
  list-style: none;
}
.trucks > li { display: flex; align-items: start; gap: 1rem; margin: 0 }
.trucks > li > .stack { flex: 1; min-width: 0 }
.trucks :is(.button, button) { min-height: 2.75rem; padding-inline: 1.25rem }
.trucks .button { max-width: 100%; white-space: normal; overflow-wrap: anywhere }
.trucks .pile { flex: 0 0 7.25rem }
.trucks h2 {
  display: flex;
  align-items: center;
  gap: .5rem;
  font-size: 1.25rem;
  overflow-wrap: anywhere;
}
.reference { font-weight: 600 }
.reference, dialog h2 { overflow-wrap: anywhere }
.trucks .reference { margin: 0 }
.choices .reference { display: inline-block; margin-left: .5rem }
