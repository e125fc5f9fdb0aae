.page { max-width: 92rem; margin: auto; padding: 0 clamp(1rem, 3vw, 2.5rem) }
footer { padding: 4rem 0 7rem; text-align: center; font-size: 0.85rem }

.shop { display: grid; grid-template-columns: 16.5rem 1fr; gap: 2.2rem; align-items: start }

aside {
  position: sticky;
  top: 0;
  max-height: 100dvh;
  overflow-y: auto;
  margin-inline-start: -0.3rem;
  padding: 0.6rem 0.6rem 2rem 0.3rem;
  scrollbar-width: thin;
}
