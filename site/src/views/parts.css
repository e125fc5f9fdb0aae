.swatch {
  display: inline-block;
  flex: none;
  width: var(--swatch, 1rem);
  height: var(--swatch, 1rem);
  border-radius: 50%;
  box-shadow: inset 0 0 0 1px var(--swatch-edge);
}

.price { display: inline-flex; gap: 0.35em; align-items: baseline; white-space: nowrap }
.price s { color: var(--muted-foreground); font-size: 0.8em }
.reduced, .low { color: var(--sale) }

.fit { font-size: 0.8rem }
.fit-unknown { color: var(--muted-foreground) }
.fit-good { color: var(--fits) }
.fit-loose { color: var(--loose) }
.fit-poor { color: var(--sale) }

.close { position: absolute; top: 0.8rem; inset-inline-end: 0.8rem; z-index: 3; border-radius: 50%; background: var(--panel) }
