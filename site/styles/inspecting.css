.position, .verdict { display: flex; align-items: center; gap: .6rem }
.mini-pile { display: grid; gap: 1px; justify-items: center; width: 2.6rem }
.mini-pile > i {
  width: 1.9rem;
  height: .45rem;
  border: 1px solid var(--edge);
  border-radius: 1px;
  background: var(--fill);
}
.mini-pile > .this { width: 100%; background: #f0b429 }
.mark-note { max-width: 20rem; margin: .25rem 0 0; white-space: normal; overflow-wrap: anywhere }
td > .mark-note { font-weight: 400 }

/* On a phone each row is a card, where a note gets a line of its own. */
@media (width < 48rem) {
  td:has(> .mark-note) { display: contents }
  td:has(> .mark-note) > .two-lines { flex: 1; order: -9 }
  td > .mark-note { flex-basis: 100%; max-width: none }
}

.close-up { display: flex; flex-wrap: wrap; align-items: start; gap: 1.5rem 2.5rem }
.close-up > .pile { flex: 0 0 10rem }
.close-up > .pile > ol { grid-auto-rows: 3.2rem }
.close-up .box { font-size: .875rem }
.close-up > :not(.pile) { flex: 1 1 8rem }
.close-up > .card { flex: 0 1 30rem }
.facts { display: block; margin: 0 }
.facts > dt { color: var(--muted-foreground); font-size: .8125rem }
.facts > dd { margin: 0 0 .85rem; font-size: 1rem }
