.paper {
  padding: 0.75rem 0.875rem;
  border: 1px solid var(--rule);
  border-radius: 0.75rem;
  background: var(--paper);
  box-shadow: var(--lift);
}

h2 { margin: 0; font-size: 1.15rem }
p { margin: 0.125rem 0 0.375rem; color: var(--ink-faint); font-size: 0.8rem; line-height: 1.3 }

/* The goat has had the corner, too. */
.tally-sheet {
  --tooth: #0000 97%, #000;
  mask:
    radial-gradient(circle 14px at calc(100% - 46px) 0, var(--tooth)),
    radial-gradient(circle 14px at calc(100% - 29px) 13px, var(--tooth)),
    radial-gradient(circle 14px at calc(100% - 11px) 23px, var(--tooth)),
    radial-gradient(circle 25px at 100% 0, var(--tooth));
  mask-composite: intersect;
}

.tally-sheet :global(:is(div:has(> table), table, thead, tr, th, td)) {
  overflow: visible;
  border-color: var(--rule-faint);
  box-shadow: none;
  background: none;
}

.tally-sheet :global(div:has(> table)) { border: 0 }
.tally-sheet :global(table) { width: 100%; table-layout: fixed }
.tally-sheet :global(:is(th, td)) { height: auto; padding: 0.125rem 0; text-align: center }
.tally-sheet :global(th) { color: var(--ink-faint); font-size: 0.75rem }
.tally-sheet :global(th:first-child) { text-align: start }

/* The headings have no background, so they mustn't stick over the boxes as the page scrolls. */
.tally-sheet :global(:is(thead, th)) { position: static }

/* Eaten names need room for three faces. */
.nameless :global(th:first-child) { width: 6.75rem }
.nameless .figure { width: min(4.125rem, 100%) }
.fate { display: block; color: var(--ink-faint); font: 700 0.75rem/1.3 var(--font-heading); text-align: start }

.name-tag {
  display: flex;
  flex-direction: column;
  align-items: center;
  width: 3rem;
  font: 700 0.82rem/1.2 var(--font-heading);
}

.name-tag :global(.face) { width: 1.875rem }

.entry { position: relative; display: grid; justify-items: center }

.figure {
  display: grid;
  justify-items: center;
  width: 4.125rem;
  min-height: 0;
  padding: 0.125rem 0;
  gap: 0;
  border-radius: 0.5rem;
  cursor: pointer;
}

.figure:hover { background: var(--well) }
.figure[aria-pressed="true"] { background: var(--glow); box-shadow: inset 0 0 0 2px var(--gold) }
.figure strong { font: 700 1.6rem/1.875rem var(--font-heading) }
.figure small { display: flex; gap: 0.125rem; color: var(--ink-faint); font-size: 0.7rem; line-height: 1rem; white-space: nowrap }
.figure small :global(svg) { width: 0.75rem; height: 0.75rem; vertical-align: -0.1rem }
.figure.verdict-yes small { color: var(--right) }
.figure.verdict-no :is(strong, small) { color: var(--wrong) }

.bite {
  width: 2.75rem;
  height: 1.875rem;
  --gap-color: light-dark(#e4d6b4, #161412);
  --scallop: var(--gap-color) 92%, #0000;
  background:
    radial-gradient(circle 9px at 21% 40%, var(--scallop)),
    radial-gradient(circle 10px at 47% 33%, var(--scallop)),
    radial-gradient(circle 9px at 76% 38%, var(--scallop)),
    radial-gradient(circle 8px at 80% 66%, var(--scallop)),
    radial-gradient(circle 10px at 54% 67%, var(--scallop)),
    radial-gradient(circle 9px at 27% 69%, var(--scallop));
}

.bite input {
  display: block;
  width: 100%;
  height: 100%;
  min-height: 0;
  padding: 0;
  border: 0;
  background: none;
  box-shadow: none;
  font: italic 700 1.25rem var(--font-heading);
  text-align: center;
}

/* While a voter is followed, a box's lines close up to make room for its label. It's no taller, so
   on a phone the grid doesn't move under the finger. */
.following .figure { padding-block: 0 0.8125rem }
.following .figure strong { line-height: 1.5rem }
.following .figure small { height: 0.8125rem; line-height: 0.8125rem }
.following .bite { height: 1.75rem; margin-top: -0.25rem }
.answer { position: absolute; bottom: 0; line-height: 0.8125rem }

/* The small print can't be any fainter and still be read, and red can't fade as far as ink. */
.dimmed :is(strong, .bite) { opacity: 0.55 }
.dimmed .verdict-no strong { opacity: 0.7 }

.stamp {
  position: absolute;
  top: 0;
  right: -0.25rem;
  padding: 0 0.1875rem;
  border: 1.5px solid;
  border-radius: 0.1875rem;
  background: var(--paper);
  color: var(--wrong);
  font: 800 0.55rem/1.3 var(--font-sans);
  text-transform: uppercase;
  rotate: 14deg;
  pointer-events: none;
}

.stamp.elected { top: -0.25rem; right: -0.625rem; color: var(--right) }

/* It's turned further to clear both its own number and the label above. */
.following .stamp.elected { top: 0.4375rem; right: -0.875rem; rotate: 42deg }

.order { display: flex; gap: 0.375rem; margin: 0.375rem 0 0; border-radius: 0.25rem }
.order :global(svg) { width: 0.9rem; height: 0.9rem; margin-top: 0.1rem; vertical-align: top }
.order.verdict-yes :global(.verdict) { color: var(--right) }
.order.verdict-no, .order.verdict-no :global(:is(b, .verdict)) { color: var(--wrong) }
.order.verdict-no { background: color-mix(in srgb, var(--wrong) 12%, transparent) }

.pairs { margin: 0; padding: 0; list-style: none }

.pairs li {
  display: grid;
  grid-template-columns: 1fr auto 1fr;
  align-items: center;
  margin: 0;
  padding: 0.125rem 0;
  border-top: 1px solid var(--rule-faint);
}

.pairs i { color: var(--ink-faint); font-family: var(--font-heading) }
.side { display: flex; align-items: center; justify-content: space-evenly }
.side:last-child { flex-direction: row-reverse }
