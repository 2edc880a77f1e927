@import "stet/look";

@palette { color: #1d4e89; gray: cool }

:root { --radius: 6px }

.shell > main.flow { max-width: 90rem }
.shell > header { background: #12263f }
@media (width >= 60rem) { .shell > header { padding-inline: max(2.5rem, 50vw - 42.5rem) } }
.flow section { border-top: 0 }
.flow > .block { margin-top: 0; padding-top: 0 }
.me { display: flex; align-items: center; gap: .5rem; color: inherit; text-decoration: none; line-height: 1.2 }
.me small { display: block; color: var(--muted-foreground) }
.short { max-width: 28rem }

/* The fields share a line with their button, and stay level when one of them shows an error. */
.form-row { display: flex; flex-flow: row wrap; align-items: start; gap: .75rem; max-width: none }
.form-row > :is(div, label) { flex: 1 1 9rem }
.form-row > button { margin-top: calc(1lh + .3rem) }
.form-row > .form-error { flex-basis: 100% }

.filters { display: flex; flex-wrap: wrap; gap: .5rem; max-width: 52rem }
.filters > input { flex: 2 1 16rem; width: auto }
.filters > select { flex: 1 1 6rem; width: auto; min-width: 0 }

/* A condition has the same colors wherever it's shown. Only what can be released at once is solid. */
.ready { --fill: #157a46; --edge: #0d5a32; --ink: #fff }
.ready.buried { --fill: light-dark(#c6ebd3, #17402a); --edge: light-dark(#55a878, #2f8455); --ink: light-dark(#0c4427, #c6ebd3) }
.unchecked { --fill: light-dark(#fdecb8, #463813); --edge: light-dark(#d3a32c, #9c7a1f); --ink: light-dark(#573f00, #fdecb8) }
.damaged { --fill: light-dark(#fbd9d5, #4d2220); --edge: light-dark(#d4675c, #b04d45); --ink: light-dark(#7d1a12, #fbd9d5) }

.tag { display: inline-flex; align-items: center; gap: .3rem; padding: .1rem .5rem; border: 1px solid var(--edge); border-radius: 3px; background: var(--fill); color: var(--ink); font-size: .8125rem; font-weight: 600; white-space: nowrap }
.legend { display: flex; flex-wrap: wrap; align-items: center; gap: .4rem; padding: 0; list-style: none; font-size: .8125rem }

/* The look has its own `stack`, so a stack of containers is a `pile` here. */
.piles { display: grid; grid-template-columns: repeat(auto-fill, minmax(6.9rem, 1fr)); align-items: end; gap: 1.25rem .5rem }
.pile { margin: 0; min-width: 0 }
.pile > ol { display: grid; grid-auto-rows: 2.6rem; grid-template-columns: 100%; gap: 2px; margin: 0; padding: 0 0 2px; border-bottom: 4px solid var(--input); list-style: none }
.pile li { margin: 0 }
.pile .gap { border: 1px dashed var(--border); border-radius: 3px }
.pile .faded { opacity: .35 }
.pile > figcaption { display: flex; align-items: center; justify-content: space-between; gap: .25rem; min-height: 2.5rem; font-size: .8125rem }

.box { display: grid; grid-template-columns: 1fr auto; align-content: center; height: 100%; padding-inline: .35rem; overflow: hidden; border: 1px solid var(--edge); border-inline-width: 3px; border-radius: 3px; color: var(--ink); font-size: .72rem; line-height: 1.35; text-decoration: none; white-space: nowrap }
.box { background: repeating-linear-gradient(90deg, transparent 0 5px, rgb(0 0 0 / .045) 5px 8px), var(--fill); print-color-adjust: exact }
.box[href]:hover { outline: 2px solid var(--ring) }
.box > b { display: flex; align-items: center; gap: .15rem; min-width: 0 }
.box svg { flex: none; width: .75rem; height: .75rem; stroke-width: 3 }
.box > small { grid-column: 1 / -1; color: inherit; font-size: inherit; font-variant-numeric: tabular-nums }
.box > .lifts { font-weight: 700 }

.serial { font-weight: 600; font-variant-numeric: tabular-nums; text-decoration: none; white-space: nowrap }
.two-lines > small { display: block; color: var(--muted-foreground); font-weight: 400 }
.figure { font-size: 1.5rem; font-weight: 700; font-variant-numeric: tabular-nums }
.figure.nil { color: var(--muted-foreground); font-weight: 400 }

.position, .verdict { display: flex; align-items: center; gap: .6rem }
.mini-pile { display: grid; gap: 1px; justify-items: center; width: 2.6rem }
.mini-pile > i { width: 1.9rem; height: .45rem; border: 1px solid var(--edge); border-radius: 1px; background: var(--fill) }
.mini-pile > .this { width: 100%; background: #f0b429 }
td dialog { text-align: start; white-space: normal }

.close-up { display: flex; flex-wrap: wrap; align-items: start; gap: 1.5rem 2.5rem }
.close-up > .pile { flex: 0 0 10rem }
.close-up > .pile > ol { grid-auto-rows: 3.2rem }
.close-up .box { font-size: .875rem }
.close-up > :not(.pile) { flex: 1 1 8rem }
.close-up > .card { flex: 0 1 30rem }
.facts { display: block; margin: 0 }
.facts > dt { color: var(--muted-foreground); font-size: .8125rem }
.facts > dd { margin: 0 0 .85rem; font-size: 1rem }

/* These are large enough to press with a glove on. */
.choices { display: flex; flex-flow: row wrap; gap: .5rem }
.choices > label { flex: 1 1 auto; padding: .7rem .75rem; border: 1px solid var(--input); border-radius: var(--radius) }
.choices.one-a-line > label { flex-basis: 100% }
.choices > label:has(:checked) { border-color: var(--ring); background: var(--selected) }

.totals { display: grid; grid-template-columns: repeat(auto-fit, minmax(9rem, 1fr)); gap: .6rem }
.totals > div { padding: .6rem 1rem; border: 1px solid var(--edge); border-inline-width: 5px; border-radius: 4px; color: var(--ink) }
.totals > div { background: repeating-linear-gradient(90deg, transparent 0 12px, rgb(0 0 0 / .04) 12px 19px), var(--fill) }
.totals dt { color: inherit; font-weight: 600 }
.totals dd { margin: 0; font-size: 2.25rem; font-weight: 700; line-height: 1.15 }

.tally { display: grid; grid-template-columns: 1fr 1fr; gap: 3px; max-width: 15rem; padding-block: .3rem; color: inherit; text-decoration: none }
.tally > small { grid-column: 1 / -1; color: var(--muted-foreground); white-space: normal }
.tally > .badge { grid-column: 1 / -1; justify-self: start }
.count { padding: .15rem .6rem; border-radius: 4px; background: var(--fill); color: var(--ink); white-space: nowrap; print-color-adjust: exact }
.count > b { font-size: 1.5rem; font-variant-numeric: tabular-nums }
.count.nil { background: var(--secondary); color: var(--muted-foreground) }
.count.nil > b { font-weight: 400 }
.tally:hover > .count { outline: 1px solid var(--ring) }

.lifting { display: grid; gap: 1rem 2.5rem }
@media (width >= 48rem) { .lifting { grid-template-columns: 10rem minmax(0, 1fr); align-items: start } }
form.lift { display: flex; flex-direction: column; align-items: stretch; gap: 1.25rem; max-width: none }
.lift > .block { margin: 0; padding: 0 }
.suggestions { display: flex; flex-wrap: wrap; gap: .5rem }
.suggestions > h2 { flex-basis: 100%; font-size: 1rem }
.suggestions > button, .report-bar > button { min-height: 3rem; padding-inline: 1rem }
.lift [aria-pressed=true] { background: var(--primary); color: var(--primary-foreground) }

/* A tap anywhere on a stack presses its button. */
.pile:has(.pick) { position: relative; border-radius: 3px }
.pile .pick { position: static; transform: none; scale: none; translate: none }
.pick::after { content: ""; position: absolute; inset: 0 }
.pile:has(.pick[aria-pressed=true]) { outline: 3px solid var(--ring); outline-offset: 2px; background: var(--selected) }

.report-bar { position: sticky; bottom: .75rem; display: flex; flex-wrap: wrap; align-items: center; gap: .5rem 1rem; padding: .6rem .6rem .6rem 1rem; border: 1px solid var(--input); border-radius: 10px; background: var(--popover); box-shadow: 0 6px 24px rgb(0 0 0 / .2) }
.report-bar > p { flex: 1 1 7rem; margin: 0; font-size: 1rem }
.report-bar > .changed { flex-basis: 100% }
.changed { display: flex; flex-wrap: wrap; gap: .25rem .75rem }

.trucks { display: grid; grid-template-columns: repeat(auto-fill, minmax(min(22rem, 100%), 1fr)); gap: 1rem; max-width: none; padding: 0; list-style: none }
.trucks > li { display: flex; align-items: start; gap: 1rem; margin: 0 }
.trucks > li > .stack { flex: 1; min-width: 0 }
.trucks .pile { flex: 0 0 7.25rem }
.trucks h2 { display: flex; align-items: center; gap: .5rem; font-size: 1.25rem; overflow-wrap: anywhere }

.lobby { padding-top: 12vh; max-width: 28rem }
.lobby > .brand { display: flex; align-items: center; gap: .6rem; font-size: 1.4rem; font-weight: 700; color: inherit; text-decoration: none }
.sign-in { width: 100%; max-width: 24rem; margin-inline: auto }
.signed-out { visibility: hidden }
.sign-in-again { width: 26rem; border: 0; background: none; box-shadow: none }
.sign-in-again[open] { display: grid; gap: 1rem }
.sign-in-again > .row { order: -1 }
.sign-in-again::backdrop { background: var(--background) }
fieldset[name=code] { display: contents }
