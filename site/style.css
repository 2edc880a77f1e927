@import "stet/look";
@import "./styles/stacks.css";
@import "./styles/inspecting.css";
@import "./styles/board.css";
@import "./styles/lifting.css";

@palette { color: #1d4e89; gray: cool }

:root { --radius: 6px }

.shell > main.flow { max-width: 90rem }
.shell > header, .shell > header nav { background: #12263f }
.shell > header nav a:is([aria-current], :hover) { background: rgb(255 255 255 / .12) }
main > header input[type=search] { width: 18rem; max-width: 100% }
@media (width >= 60rem) { .shell > header { padding-inline: max(2.5rem, 50vw - 42.5rem) } }
@media (48rem <= width < 75rem) { .shell :is(.brand > span, .me > .wide-only) { display: none } }
@media (48rem <= width < 56rem) { .shell > header nav svg { display: none } }
.brand > svg { flex: none }
.flow section { border-top: 0 }
.flow > .block { margin-top: 0; padding-top: 0 }
.me {
  display: flex;
  align-items: center;
  gap: .5rem;
  color: inherit;
  text-decoration: none;
  line-height: 1.2;
}
.me small { display: block; color: var(--muted-foreground) }
.short { max-width: 28rem }

/* The fields share a line with their button, and stay level when one of them shows an error. */
.form-row { display: flex; flex-flow: row wrap; align-items: start; gap: .75rem; max-width: none }
.form-row > :is(div, label) { flex: 1 1 9rem }
.form-row > button { margin-top: calc(1lh + .3rem) }
.form-row > :is(.form-error, p) { flex-basis: 100%; max-width: none }

.filters { display: flex; flex-wrap: wrap; gap: .5rem; max-width: 52rem }
.filters > input { flex: 2 1 16rem; width: auto }
.filters > select { flex: 1 1 6rem; width: auto; min-width: 0 }

.serial {
  font-weight: 600;
  font-variant-numeric: tabular-nums;
  text-decoration: none;
  white-space: nowrap;
}
.two-lines > small { display: block; color: var(--muted-foreground); font-weight: 400 }
.figure { font-size: 1.5rem; font-weight: 700; font-variant-numeric: tabular-nums }
.figure.nil { color: var(--muted-foreground); font-weight: 400 }

/* These are large enough to press with a glove on. */
.choices { display: flex; flex-flow: row wrap; gap: .5rem }
.choices > label {
  flex: 1 1 auto;
  padding: .7rem .75rem;
  border: 1px solid var(--input);
  border-radius: var(--radius);
}
.choices.one-a-line > label { flex-basis: 100% }
.choices > label:has(:checked) { border-color: var(--ring); background: var(--selected) }

.order > .stats { grid-template-columns: repeat(auto-fit, minmax(5.5rem, 1fr)); gap: .75rem; margin: 0 }

.lobby { padding-top: 12vh; max-width: 28rem }
.lobby > .brand {
  display: flex;
  align-items: center;
  gap: .6rem;
  font-size: 1.4rem;
  font-weight: 700;
  color: inherit;
  text-decoration: none;
}
.sign-in { width: 100%; max-width: 24rem; margin-inline: auto }
.signed-out { visibility: hidden }
.sign-in-again { width: 26rem; border: 0; background: none; box-shadow: none }
.sign-in-again[open] { display: grid; gap: 1rem }
.sign-in-again > .row { order: -1 }
.sign-in-again::backdrop { background: var(--background) }
fieldset[name=code] { display: contents }
