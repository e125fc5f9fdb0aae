.page { max-width: 92rem; margin: auto; padding: 0 clamp(1rem, 3vw, 2.5rem) }
footer { padding: 4rem 0 var(--clearance); text-align: center; font-size: 0.85rem }

.shop { display: grid; grid-template-columns: 16.5rem 1fr; gap: 2.2rem; align-items: start }

aside {
  position: sticky;
  top: 0;
  max-height: 100dvh;
  overflow-y: auto;
  margin-inline-start: -0.3rem;
  padding: 0.6rem 0.6rem var(--clearance) 0.3rem;
  scroll-padding-bottom: var(--clearance);
  scrollbar-width: thin;
}

.welcome { display: flex; flex-wrap: wrap; gap: 1.2rem 2.2rem; align-items: center; padding: 1.6rem 0 }
.welcome > :global(section) { flex: 999 1 54rem }
hgroup { flex: 1 1 16.5rem }
h1 { font-size: clamp(2rem, 3.4vw, 3.1rem); line-height: 1.02 }
h1 em { white-space: nowrap; color: var(--primary-text) }
hgroup p { margin-top: 0.7rem; font-size: 0.98rem }

@media (max-width: 52rem) {
  .shop { display: block }
  aside { display: none }
}
