.help {
  width: min(40rem, 100vw - 1rem);
  max-width: none;
  background: var(--paper);
  color: var(--ink);
}

.help > .heading { display: flex; align-items: center; justify-content: space-between }
.help :is(h2, h3, p, ul, li) { margin: 0; color: inherit; line-height: 1.45 }
.help h2 { font-size: 1.5rem }
.help h3 { margin-top: 0.75rem; font-size: 1.1rem }
.help ul { margin-bottom: 0.375rem; padding-left: 1.25rem }
