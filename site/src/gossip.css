li {
  display: flex;
  gap: 0.375rem;
  margin: 0;
  font-size: 0.82rem;
  line-height: 1.3;
}

.verdict, .mention { color: var(--ink-faint) }
.mention { font-style: italic }
li :global(svg) { flex: none; width: 0.9rem; height: 0.9rem; margin-top: 0.1rem; vertical-align: top }

.verdict-yes, .verdict-yes :global(b) { color: var(--ink-faint); font-weight: 400 }
.verdict-yes .verdict { color: var(--right) }
.verdict-no, .verdict-no .verdict, .verdict-no :global(b) { color: var(--wrong); font-weight: 600 }
