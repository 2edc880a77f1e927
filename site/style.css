@import "stet/look";

@palette { color: #1d4e89; gray: cool }

:root { --radius: 6px }

.shell > main.flow { max-width: 90rem }
.me { display: flex; align-items: center; gap: .5rem; color: inherit; text-decoration: none; line-height: 1.2 }
.me small { display: block; color: var(--muted-foreground) }
.short { max-width: 28rem }

/* The fields share a line with their button, and stay level when one of them shows an error. */
.form-row { display: flex; flex-flow: row wrap; align-items: start; gap: .75rem }
.form-row > :is(div, label) { flex: 1 1 9rem }
.form-row > button { margin-top: calc(1lh + .5rem) }
.form-row > .form-error { flex-basis: 100% }

.lobby { padding-top: 12vh; max-width: 28rem }
.lobby > .brand { display: flex; align-items: center; gap: .6rem; font-size: 1.4rem; font-weight: 700; color: inherit; text-decoration: none }
.sign-in { width: 100%; max-width: 24rem; margin-inline: auto }
.signed-out { visibility: hidden }
.sign-in-again { width: 26rem; border: 0; background: none; box-shadow: none }
.sign-in-again[open] { display: grid; gap: 1rem }
.sign-in-again > .row { order: -1 }
.sign-in-again::backdrop { background: var(--background) }
fieldset[name=code] { display: contents }
