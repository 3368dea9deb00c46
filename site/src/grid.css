.lanes {
  --who: 6rem;
  --cell: 7.25rem;
  display: grid;
  gap: 0.75rem;
}

.lane {
  overflow: clip;
  border: 1px solid var(--rule);
  border-radius: 0.75rem;
  background: var(--paper);
  box-shadow: var(--lift);
}

.lane > header,
.voter {
  display: grid;
  grid-template-columns: var(--who) auto minmax(0, 1fr);
  align-items: center;
  column-gap: 0.625rem;
  padding: 0.25rem 0.625rem;
}

.lane > header { background: var(--paper-dark) }

h2 {
  margin: 0;
  font-size: 0.95rem;
  white-space: nowrap;
}

/* The scroll margins are in dock.css, since they keep things clear of the dock. */
.voter { border-top: 1px solid var(--rule-faint); scroll-margin-block: var(--row-margins) }

.who { position: relative; display: grid }

.who button {
  display: flex;
  align-items: center;
  justify-content: start;
  gap: 0.375rem;
  min-height: 0;
  padding: 0;
  border-radius: 0.5rem;
  font: 600 1rem var(--font-heading);
  cursor: pointer;
  scroll-margin-block: var(--voter-margins);
  touch-action: manipulation;
}

.who button:hover { background: var(--well) }
.who button[aria-pressed="true"] { background: none; box-shadow: 0 0 0 2px var(--gold) }

/* While a number is pressed, each row says whether it counts toward it. A followed row is lit too. */
.lit { background: var(--glow) }
.unlit .who :global(.portrait) { opacity: 0.35 }

.answer { position: absolute; bottom: -0.125rem; left: -0.25rem }

.ranks {
  display: grid;
  grid-template-columns: repeat(4, var(--cell));
  gap: 0.25rem;
}

header .ranks {
  color: var(--ink-faint);
  font-size: 0.7rem;
  font-weight: 600;
  letter-spacing: 0.08em;
  text-align: center;
  text-transform: uppercase;
}

.gossip {
  display: grid;
  gap: 0.125rem;
  margin: 0;
  padding: 0;
  list-style: none;
}

@media (width < 78rem) {
  .lanes { --cell: 4.5rem }
}

/* On a phone, the gossip goes under the row that it's about. */
@media (width < 42rem) {
  .lanes { --who: 2.75rem; --cell: minmax(0, 1fr) }
  .lane > header, .voter { grid-template-columns: var(--who) minmax(0, 1fr); column-gap: 0.375rem; padding: 0.5rem }
  h2, .gossip { grid-column: 1 / -1 }
  header .ranks { grid-column: 2 }
  .gossip:has(:global(li)) { margin-top: 0.375rem }
  .who button { flex-direction: column; gap: 0; font-size: 0.85rem }
  .answer { position: static }
}
