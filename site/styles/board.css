.totals { display: grid; grid-template-columns: repeat(auto-fit, minmax(9rem, 1fr)); gap: .6rem }
.totals > div {
  padding: .6rem 1rem;
  border: 1px solid var(--edge);
  border-inline-width: 5px;
  border-radius: 4px;
  color: var(--ink);
  background: repeating-linear-gradient(90deg, transparent 0 12px, rgb(0 0 0 / .04) 12px 19px), var(--fill);
}
.totals dt { color: inherit; font-weight: 600 }
.totals dd { margin: 0; font-size: 2.25rem; font-weight: 700; line-height: 1.15 }

.board th { color: var(--foreground); font-size: 1rem; font-weight: 600 }
.board td { vertical-align: top }
.tally {
  display: grid;
  grid-template-columns: 1fr 1fr;
  gap: 3px;
  max-width: 15rem;
  padding-block: .3rem;
  color: inherit;
  text-decoration: none;
}
.tally > small { grid-column: 1 / -1; color: var(--muted-foreground); white-space: normal }
.tally > .promised { grid-column: 1 / -1; font-size: .875rem; white-space: normal }
.promised > strong { white-space: nowrap }
.tally > .badge { grid-column: 1 / -1; justify-self: start }
.count {
  padding: .15rem .6rem;
  border-radius: 4px;
  background: var(--fill);
  color: var(--ink);
  white-space: nowrap;
  print-color-adjust: exact;
}
.count > b { line-height: 1.4; font-size: 1.5rem; font-variant-numeric: tabular-nums }
.count.nil { background: var(--secondary); color: var(--muted-foreground) }
.count.nil > b { font-weight: 400 }
@media (48rem <= width < 64rem) { .count > b { display: block } }
.tally:hover > .count { outline: 1px solid var(--ring) }

.columns > .stock { min-width: 15rem }
