.color { display: flex; align-items: center; gap: 0.4rem }
.absent { color: var(--muted-foreground); font-size: 0.7rem }

button { width: 100%; min-width: 2.9rem; padding-inline: 0 }
button, i { border: 1px dashed var(--input); background: none; color: var(--muted-foreground); box-shadow: none }
.matching { border: 1px solid transparent; background: color-mix(in oklab, var(--fits) 20%, transparent); color: var(--foreground) }
button[aria-pressed=true] { box-shadow: 0 0 0 2px var(--foreground) }

.key { display: flex; flex-wrap: wrap; gap: 0.2rem 1.1rem; margin-top: 0.5rem; font-size: 0.75rem }
i { display: inline-block; width: 0.8rem; height: 0.8rem; margin-inline-end: 0.35rem; border-radius: 0.2rem; vertical-align: -0.12rem }

@media (max-width: 34rem) {
  .color { flex-direction: column; gap: 0.1rem }
  button { min-width: 2.1rem; font-size: 0.7rem }
}
