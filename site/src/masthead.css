header {
  overflow: clip;
  background: linear-gradient(light-dark(#cfe6ee, #171d33), light-dark(#f1f3dc, #33344a));
}

.banner {
  display: grid;
  grid-template-columns: minmax(0, 1fr) minmax(0, 37rem);
  align-items: end;
  max-width: 84rem;
  margin: 0 auto;
  padding: 0 1.5rem;
}

.story { position: relative; z-index: 1; align-self: center; padding: 0.875rem 0 1.5rem }
h1 { margin: 0; font-size: clamp(1.7rem, 3.4vw, 2.6rem); line-height: 1.1 }
h1 em { color: var(--right) }
.story p { max-width: 37rem; margin: 0.5rem 0 0; font-size: 0.95rem; line-height: 1.4 }

nav {
  display: flex;
  flex-wrap: wrap;
  align-items: center;
  justify-content: space-between;
  gap: 0 1rem;
  max-width: 84rem;
  margin: 0 auto;
  padding: 0.375rem 0.75rem 0;
}

nav :global([role="tablist"]) { margin: 0; border: 0; box-shadow: none }
.tip { margin: 0; color: var(--ink-faint); font-size: 0.875rem; text-align: center }
.village { display: flex; align-items: center; font-family: var(--font-heading) }
.village span { min-width: 12rem; text-align: center }

@media (width < 60rem) {
  .banner { grid-template-columns: minmax(0, 1fr); justify-items: center; padding: 0 1rem }
  .story { padding-bottom: 0.5rem }
  .tip { order: 1; width: 100% }
  .picture { width: min(100%, 30rem) }
}

@media (width < 42rem) {
  nav { justify-content: center }
}
