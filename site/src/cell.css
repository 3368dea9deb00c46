.cell {
  display: grid;
  grid-template-columns: repeat(4, 1fr);
  height: 2.375rem;
  padding: 0 0.125rem;
  border-radius: 0.5rem;
  background: var(--well);
  scroll-margin-block: var(--cell-margins);
  user-select: none;
  -webkit-touch-callout: none;
}

.cell:is(:focus-visible, :has(:focus-visible)) { outline: 2px solid var(--ink); outline-offset: 1px }
.cell:has(.settled) { padding: 0 }

button {
  position: relative;
  display: flex;
  align-items: center;
  justify-content: center;
  min-width: 0;
  min-height: 0;
  padding: 0;
  border-radius: 0.5rem;
  cursor: pointer;
  touch-action: manipulation;
}

.choice :global(.face) {
  width: 1.5rem;
  opacity: 0.75;
  transition: scale 0.12s, opacity 0.12s;
}

.ruled-out :global(.face) { opacity: 0.16; filter: grayscale(1) }

@media (hover: hover) {
  .choice:hover { background: none }
  .choice:hover :global(.face) { scale: 1.2 }
  .choice:not(.ruled-out):hover :global(.face) { opacity: 1 }
}

:is(.to-place, .to-cross) :global(.face) { border-radius: 50%; opacity: 1; outline-offset: 1px }
.to-place :global(.face) { outline: 3px solid var(--right) }
.to-cross :global(.face) { outline: 3px dotted var(--wrong) }

.crossed::after {
  content: "";
  position: absolute;
  width: 1.4rem;
  height: 2px;
  border-radius: 1px;
  background: var(--ink-faint);
  rotate: -45deg;
}

.settled {
  grid-area: 1 / 1 / -1 / -1;
  justify-content: start;
  gap: 0.4rem;
  padding-inline: 0.4rem;
  background: color-mix(in srgb, var(--color) 20%, var(--paper));
  color: var(--color-text);
  font: 700 0.95rem var(--font-heading);
  animation: stamp 0.18s ease-out;
}

.settled :global(.face) { width: 2rem }

@keyframes stamp { from { scale: 1.12; opacity: 0.3 } }

@media (width < 78rem) {
  .cell { grid-template: 1fr 1fr / 1fr 1fr; height: 4.125rem; padding: 0.0625rem 0.125rem }
  .choice :global(.face) { width: 1.8rem }
  .settled { flex-direction: column; justify-content: center; gap: 0; padding: 0; font-size: 0.8rem }
  .settled :global(.face) { width: 2.5rem }
}

/* A name's three faces stay on one line, however wide the window is. */
.name { grid-template: 1fr / repeat(3, 1fr); height: 2.375rem; padding-block: 0; scroll-margin-block: var(--name-margins) }
.name .choice :global(.face) { width: 1.75rem }
.name .settled { flex-direction: row; justify-content: start; gap: 0.4rem; padding-inline: 0.4rem; font-size: 0.95rem }
.name .settled :global(.face) { width: 2rem }
.name.lit { background: var(--glow); box-shadow: 0 0 0 2px var(--gold) }
