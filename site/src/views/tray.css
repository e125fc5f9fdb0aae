.tray {
  position: fixed;
  inset: auto 0 0.9rem;
  z-index: 5;
  display: flex;
  align-items: center;
  gap: 0.5rem;
  width: fit-content;
  max-width: min(46rem, 100vw - 1.5rem);
  margin: auto;
  padding: 0.25rem 0.7rem 0.25rem 0.25rem;
  border: 1px solid var(--border);
  border-radius: 1.2rem;
  background: var(--card);
  box-shadow: 0 0.6rem 2.2rem #0004;
}

ul { display: flex; gap: 0.35rem; margin: 0; padding: 0.3rem; overflow-x: auto; list-style: none; scrollbar-width: thin }
li button { display: block; width: 3.5rem; padding: 0.25rem }
.primary { flex: none }

@media (prefers-reduced-motion: no-preference) {
  li { animation: arrive 0.25s ease-out }
}

@keyframes arrive {
  from { opacity: 0; scale: 0.4 }
}
