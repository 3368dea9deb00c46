/* The dock covers the bottom of the window, so whatever is scrolled to has to stop short of it.
   Every scroll margin is worked out here, from the heights of a note and of a row of tools. */
:global(:root) {
  /* In any window, a note takes a third of the height at most. */
  --note-height: 33dvh;

  /* This is a row's share of the tools on a touch screen. Change it if you make them taller. */
  --tool-row-height: 3.5rem;

  /* The tools may wrap to a second row. */
  --tools-height: calc(2 * var(--tool-row-height));
  --dock-height: calc(var(--note-height) + var(--tools-height));

  /* The focus clears the tools. A voter also clears a note of a few lines, such as their own. */
  --cell-margins: 2rem calc(var(--tools-height) + 1rem);
  --voter-margins: 2rem calc(var(--tools-height) + 6rem);
}

/* A hint scrolls to a row or a name. A window gets each margin from just one of the rules below.
   Where there's the height for it, a name brings the other two with it. */
@media (height >= 30rem) {
  :global(:root) { --name-margins: 9rem calc(var(--dock-height) + 2rem) }
}

@media (height < 30rem) {
  :global(:root) { --name-margins: 1.5rem calc(var(--dock-height) + 0.5rem) }
}

/* In a large window, a hint usually takes only a few lines. */
@media (height >= 30rem) and (width >= 42rem) {
  :global(:root) { --row-margins: var(--voter-margins) }
}

/* On an upright phone, it may take all of its height. */
@media (height >= 30rem) and (width < 42rem) {
  :global(:root) { --row-margins: 2rem calc(var(--dock-height) + 0.5rem) }
}

/* A phone on its side has no height to spare, so the margin is just the dock. */
@media (height < 30rem) and (width >= 42rem) {
  :global(:root) { --row-margins: 0.5rem var(--dock-height) }
}

/* On a small one, the tools are one row, and the slim line that says what's missing. */
@media (height < 30rem) and (width < 42rem) {
  :global(:root) { --row-margins: 0.5rem calc(var(--note-height) + var(--tool-row-height) + 1.5rem) }
}

.dock {
  position: sticky;
  bottom: 0;
  z-index: 2;
  border-top: 1px solid var(--rule);
  background: var(--paper);
  box-shadow: 0 -4px 14px rgb(70 50 10 / 0.1);
}

.tools {
  display: flex;
  flex-wrap: wrap;
  align-items: center;
  justify-content: center;
  gap: 0.375rem;
  padding: 0.5rem;
}

/* Its width is kept as its words change, so that the tools don't move under the pointer. */
.count { min-width: 10.5rem }
.nameless .count { min-width: 18rem }

.dock :global(.note) {
  display: flex;
  align-items: center;
  justify-content: center;
  gap: 0.75rem;
  max-height: var(--note-height);
  padding: 0.375rem 0.75rem;
  background: var(--glow);
}

.dock :global(.note button) { flex: none }

/* Long words scroll. A phone hides its scroll bars, so a shadow shows that there's more. The last
   line covers it, with a pixel to spare, or its edge would show when the page is zoomed. */
.dock :global(.note p) {
  max-width: 50rem;
  max-height: calc(var(--note-height) - 0.75rem);
  margin: 0;
  overflow-y: auto;
  background:
    linear-gradient(var(--glow) 0 0) bottom / 100% 0.625rem no-repeat local,
    linear-gradient(#0000, var(--gold)) center bottom 1px / calc(100% - 2px) 0.5rem no-repeat;
  font-size: 0.9rem;
  line-height: 1.35;
}

.drawer { display: grid; gap: 0.5rem; max-height: 94dvh; padding: 0.5rem; background: var(--ground); color: var(--ink) }
.drawer > :global(*) { margin: 0 }
.drawer-tools { display: flex; gap: 0.5rem }
.drawer-tools > button { flex: 1 }

@media (width >= 60rem) {
  .numbers { display: none }
}

/* A phone has room for one row of tools, so the count only appears once it's ready. */
@media (width < 42rem) {
  .tools { gap: 0.375rem 0.125rem; padding-inline: 0.25rem }
  .segmented :global(svg), .hint-button :global(svg), .count:disabled { display: none }
  .segmented button, .tools .hint-button { padding-inline: 0.375rem }

  /* The icons give way a little before the row would wrap. */
  .tools > .icon { flex: 1; min-width: 2.25rem; max-width: 2.75rem }
  .count { width: 100% }

  /* A full grid may still lack its names, so a slim line says what's missing. */
  .nameless .count:disabled {
    display: block;
    height: auto;
    min-height: 0;
    margin: -0.25rem 0;
    padding: 0;
    border: 0;
    background: none;
    box-shadow: none;
    color: var(--ink-faint);
    font-size: 0.75rem;
    line-height: 1rem;
    opacity: 1;
  }
  .dock :global(.note) { gap: 0.25rem; padding-right: 0.25rem }
  .dock :global(.note p) { flex: 1; font-size: 0.85rem }

  /* A hint's buttons stay put under its words. */
  .dock :global(.hint) { display: grid; grid-template: minmax(0, 1fr) auto / 1fr auto; justify-items: end }
  .dock :global(.hint p) { grid-column: 1 / -1; place-self: stretch }
}
