li {
  display: flex;
  gap: 0.375rem;
  margin: 0;
  font-size: 0.82rem;
  line-height: 1.3;
}

.verdict, .mention { color: var(--ink-faint) }
.mention { font-style: italic }
li :global(svg) { flex: none; width: 0.9rem; height: 0.9rem; margin-top: 0.1rem; vertical-align: top }

/* Only colors change, since a line that wrapped differently would move the grid under the pointer. */
.verdict-yes, .verdict-yes :global(b) { color: var(--ink-faint) }
.verdict-yes .verdict { color: var(--right) }
.verdict-no, .verdict-no .verdict, .verdict-no :global(b) { color: var(--wrong) }
.verdict-no { border-radius: 0.25rem; background: color-mix(in srgb, var(--wrong) 12%, transparent) }
