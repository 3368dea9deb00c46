.table { outline: none }

.board {
  display: grid;
  grid-template-columns: 18.5rem minmax(0, 1fr);
  align-items: start;
  gap: 0.75rem;
  max-width: 84rem;
  margin: 0 auto;
  padding: 0.75rem;
}

aside { display: grid; gap: 0.75rem }

/* The numbers stay in view beside the grid, and scroll by themselves if the window is short. */
@media (width >= 60rem) {
  .board:has(:global(.nameless)) { grid-template-columns: 20.5rem minmax(0, 1fr) }

  aside {
    position: sticky;
    top: 0.75rem;
    max-height: calc(100dvh - 4.5rem);
    overflow: hidden auto;
    scrollbar-width: thin;
  }
}

@media (width < 60rem) {
  .board { grid-template-columns: minmax(0, 1fr) }
  aside { grid-template-columns: repeat(auto-fit, minmax(min(17rem, 100%), 1fr)) }
}
