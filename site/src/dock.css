.dock {
  position: sticky;
  bottom: 0;
  z-index: 2;
  border-top: 1px solid var(--rule);
  background: var(--paper);
  box-shadow: 0 -4px 14px rgb(70 50 10 / 0.1);
}

.tools {
  display: flex;
  flex-wrap: wrap;
  align-items: center;
  justify-content: center;
  gap: 0.375rem;
  padding: 0.5rem;
}

.count { min-width: 10.5rem }

.dock :global(.note) {
  display: flex;
  align-items: center;
  justify-content: center;
  gap: 0.75rem;
  padding: 0.375rem 0.75rem;
  background: var(--glow);
}

.dock :global(.note button) { flex: none }
.dock :global(.note p) { max-width: 50rem; margin: 0; font-size: 0.9rem; line-height: 1.35 }
