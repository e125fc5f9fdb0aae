button { border-color: var(--border); border-radius: 50%; background: var(--background) }
button[aria-pressed=true] { color: var(--sale) }
button[aria-pressed=true] :global(svg) { fill: currentColor }
