.details { width: 66rem; max-width: calc(100vw - 1rem) }
.halves { display: grid; grid-template-columns: 2fr minmax(0, 3.2fr); gap: 1.2rem 2rem; margin: 0 }
.picture { display: grid; place-items: center; padding: 1rem }
.facts { display: grid; grid-template-columns: minmax(0, 1fr); gap: 1.1rem; align-content: start }

h2 { padding-inline-end: 2rem; font-size: 2rem; line-height: 1.15 }
h3 { margin-bottom: 0.3rem; font: 700 0.72rem var(--font-sans); letter-spacing: 0.09em; text-transform: uppercase }
section { padding-top: 1rem; border-top: 1px solid var(--border) }

.summary { display: flex; flex-wrap: wrap; align-items: center; gap: 0.6rem 1rem }
.summary > div { flex: 1 1 9rem }
.large { font-size: 1.7rem }

@media (max-width: 52rem) {
  .halves { grid-template-columns: minmax(0, 1fr) }
  .picture :global(svg) { max-width: 14rem }
}
