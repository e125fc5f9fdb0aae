.garment { position: relative; display: flex; flex-direction: column; gap: 0.2rem; min-width: 0 }
.picture { display: block; width: 100%; padding: 12% 8%; margin-bottom: 0.45rem }
.garment :global(:is(button, input)) { scroll-margin-block: var(--clearance) }

.line { display: flex; justify-content: space-between; align-items: baseline; gap: 0 0.5rem }
h3 { font: inherit; font-weight: 600 }
p { flex-wrap: wrap; font-size: 0.8rem }

.colors, .sizes { display: flex; flex-wrap: wrap; gap: 0.2rem }
.size-row { display: flex; flex-wrap: wrap; align-items: center; gap: 0.2rem 0.4rem }
.size-up { font-size: 0.72rem }
.colors { --swatch: 1.15rem; margin-top: 0.2rem }
.colors label { padding: 2px; border: 1.5px solid transparent; border-radius: 50% }

.sizes label {
  justify-content: center;
  min-width: 1.7rem;
  height: 1.55rem;
  padding: 0 0.2rem;
  border: 1px solid var(--border);
  border-radius: 0.3rem;
  color: var(--muted-foreground);
  font-size: 0.72rem;
}

:is(.colors, .sizes) label:has(:checked) { border-color: var(--foreground); color: var(--foreground) }

@media (prefers-reduced-motion: no-preference) and (hover: hover) {
  .picture :global(svg) { transition: color 0.25s, scale 0.25s, rotate 0.25s }
  .picture:hover :global(svg) { scale: 1.06; rotate: -1.5deg }
}

.heart { position: absolute; top: 0.5rem; inset-inline-end: 0.5rem }

@media (max-width: 34rem) {
  p.line { flex-direction: column }
}

@media (pointer: coarse) {
  .colors { --swatch: 1.45rem }
  .sizes label { min-width: 2.2rem; height: 2rem }
}
