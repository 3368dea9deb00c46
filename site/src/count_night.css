.count-night {
  /* In a short window it's narrower too, so that the stage and the buttons still fit. */
  width: min(54rem, 100vw - 0.75rem, max(24rem, (100dvh - 14rem) * 1.6));
  max-width: none;
  max-height: calc(100dvh - 1rem);
  padding: clamp(0.5rem, 2vw, 1.25rem);
  background: var(--paper);
  color: var(--ink);
}

.count-night > :global(*) { margin: 0 }

/* A landslide's picture is taller, so it's scaled down to keep its top cards in the window. */
.count-night > :global(svg) { width: auto; max-height: max(15rem, 100dvh - 15.5rem); margin-inline: auto }

.heading, .controls { display: flex; align-items: center; gap: 0.375rem }
.count-night > .heading { justify-content: space-between; margin-bottom: 0.375rem }
h2 { margin: 0; font-size: 1.25rem }

/* The height is fixed so that the buttons don't move from one scene to the next. */
.commentary { display: grid; align-content: center; min-height: 6.25rem; text-align: center }
p { margin: 0; color: inherit }
.announcement { font: 1.3rem/1.3 var(--font-heading) }
.epilogue { margin-top: 0.25rem; font: italic 1.05rem/1.3 var(--font-heading) }
.objection { margin-top: 0.25rem; color: var(--wrong); font-size: 0.95rem; line-height: 1.3 }
.play { min-width: 5rem }

@media (width < 42rem) {
  .commentary { min-height: 8rem }
  .announcement { font-size: 1.1rem }
}
