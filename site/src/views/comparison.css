.comparison { width: fit-content; min-width: min(26rem, 100vw - 1rem); max-width: min(84rem, 100vw - 1rem) }
h2 { font-size: 2rem }

.side-by-side :global(th + th) { color: var(--foreground); font-weight: 600 }
.side-by-side :global(td) { height: auto; padding-block: 0.4rem }
[class*="about-"] { display: flex; align-items: center; gap: 0.4rem; width: 10.5rem; white-space: normal }
.backdrop { width: 100%; padding: 0.6rem }
.about-price { font-size: 1.05rem }

@media (max-width: 52rem) {
  .side-by-side :global(:is(th, td)) { padding-inline: 0.35rem; font-size: 0.78rem; white-space: normal }
  [class*="about-"] { flex-wrap: wrap; width: 7.2rem }
}
