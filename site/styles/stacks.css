/* A condition has the same colors wherever it's shown. Only what can be released at once is solid. */
.ready { --fill: #157a46; --edge: #0d5a32; --ink: #fff }
.ready.buried {
  --fill: light-dark(#c6ebd3, #17402a);
  --edge: light-dark(#55a878, #2f8455);
  --ink: light-dark(#0c4427, #c6ebd3);
}
.unchecked {
  --fill: light-dark(#fdecb8, #463813);
  --edge: light-dark(#d3a32c, #9c7a1f);
  --ink: light-dark(#573f00, #fdecb8);
}
.damaged {
  --fill: light-dark(#fbd9d5, #4d2220);
  --edge: light-dark(#d4675c, #b04d45);
  --ink: light-dark(#7d1a12, #fbd9d5);
}

.tag {
  display: inline-flex;
  align-items: center;
  gap: .3rem;
  padding: .1rem .5rem;
  border: 1px solid var(--edge);
  border-radius: 3px;
  background: var(--fill);
  color: var(--ink);
  font-size: .8125rem;
  font-weight: 600;
  white-space: nowrap;
}
.legend {
  display: flex;
  flex-wrap: wrap;
  align-items: center;
  gap: .4rem;
  padding: 0;
  list-style: none;
  font-size: .8125rem;
}

/* The look has its own `stack`, so a stack of containers is a `pile` here. */
.piles {
  display: grid;
  grid-template-columns: repeat(auto-fill, minmax(6.9rem, 1fr));
  align-items: end;
  gap: 1.25rem .5rem;
}
.pile { margin: 0; min-width: 0 }
.pile > ol {
  display: grid;
  grid-auto-rows: 2.6rem;
  grid-template-columns: 100%;
  gap: 2px;
  margin: 0;
  padding: 0 0 2px;
  border-bottom: 4px solid var(--input);
  list-style: none;
}
.pile li { margin: 0 }
.pile .gap { border: 1px dashed var(--border); border-radius: 3px }
.pile .faded { opacity: .45 }
.pile > figcaption {
  display: flex;
  align-items: center;
  gap: .45rem;
  min-height: 2.5rem;
  font-size: .8125rem;
}

.box {
  display: grid;
  grid-template-columns: 1fr auto;
  align-content: center;
  height: 100%;
  padding-inline: .35rem;
  overflow: hidden;
  border: 1px solid var(--edge);
  border-inline-width: 3px;
  border-radius: 3px;
  color: var(--ink);
  font-size: .72rem;
  line-height: 1.35;
  text-decoration: none;
  white-space: nowrap;
  background: repeating-linear-gradient(90deg, transparent 0 5px, rgb(0 0 0 / .045) 5px 8px), var(--fill);
  print-color-adjust: exact;
}
.box[href]:hover { outline: 2px solid var(--ring) }
.box > b { display: flex; align-items: center; gap: .15rem; min-width: 0 }
.box svg { flex: none; width: .75rem; height: .75rem; stroke-width: 3 }
.box > small {
  grid-column: 1 / -1;
  color: inherit;
  font-size: inherit;
  font-variant-numeric: tabular-nums;
}
.box > .lifts { font-weight: 700 }
