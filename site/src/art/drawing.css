/* A drawing's color is its currentColor, and every shade in it is mixed from that. */
.drawing { display: block; width: 100%; stroke-linejoin: round; stroke-linecap: round }

.ink-cloth, .ink-trim, .ink-lining, .ink-seam {
  stroke: color-mix(in oklab, currentColor 62%, black);
  stroke-width: 1.1;
}

.ink-cloth { fill: currentColor; stroke-width: 1.4 }
.ink-trim { fill: color-mix(in oklab, currentColor 91%, black) }
.ink-lining { fill: color-mix(in oklab, currentColor 76%, black) }
.ink-seam { fill: none; stroke-width: 0.9; opacity: 0.8 }

.ink-stitch {
  fill: none;
  stroke: color-mix(in oklab, currentColor 55%, #6b5f50);
  stroke-width: 0.9;
  stroke-dasharray: 2 2.4;
}

.ink-button { stroke: #c9a871; stroke-width: 4.4 }
.ink-cord { fill: none; stroke: #cdbb9a; stroke-width: 1.8 }

@media (prefers-reduced-motion: no-preference) {
  .drawing { transition: color 0.25s }
}
