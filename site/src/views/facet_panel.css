.facets { display: grid; gap: 1.4rem }
[role=group] { outline: none }

header { display: flex; justify-content: space-between; align-items: center; height: 1.4rem; margin-bottom: 0.4rem }
header button { font-size: 0.8rem }
h2 { font: 700 0.72rem var(--font-sans); letter-spacing: 0.09em; text-transform: uppercase }

.value { display: flex; align-items: center; gap: 0.5rem; min-height: 1.7rem; font-size: 0.88rem; font-weight: 400 }
.value:has(:disabled) { color: var(--muted-foreground); opacity: 0.7 }
.value:has(:enabled) { cursor: pointer }
.value input { margin: 0 }

.count { margin-inline-start: auto; color: var(--muted-foreground); font-size: 0.76rem; font-variant-numeric: tabular-nums }

.choice { padding: 0.3rem 0.5rem; border-radius: 0.5rem }
.choice:has(:enabled):hover { background: var(--panel) }
.value.choice:has(:checked) { background: var(--foreground); color: var(--background); --swatch-edge: #999 }
.choice:has(:checked) .count { color: inherit }

.facet-color .values { display: grid; grid-template-columns: 1fr 1fr; gap: 0.15rem 0.3rem; --swatch: 1.15rem }
.facet-size .values { display: grid; grid-template-columns: repeat(4, 1fr); gap: 0.3rem }
.facet-size .choice { flex-direction: column; gap: 0; border: 1px solid var(--border); line-height: 1.25 }
.facet-size .name { font-weight: 600 }
.facet-size .count { margin: 0 }

@media (pointer: coarse) {
  .value { min-height: 2.5rem }
}
