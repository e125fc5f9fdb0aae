.best {
  display: inline-block;
  min-width: 2.7rem;
  padding: 0.25rem 0.2rem;
  border: 1px solid transparent;
  border-radius: 0.3rem;
  background: var(--tape);
  color: #2b2208;
  line-height: 1rem;
  text-align: center;
}

.unknown { border: 1px dashed var(--input); background: none; color: var(--muted-foreground) }
.best[aria-expanded] { text-decoration: underline dotted; text-underline-offset: 0.2em }
.best[aria-expanded=true] { border-color: var(--foreground); color: var(--foreground) }
.your-sizes :global(.why-none) { --popover-width: 16rem; font-size: 0.85rem; text-align: start; white-space: normal }

@media (max-width: 52rem) {
  .unmeasured { display: none }
}

@media (max-width: 34rem) {
  .best { width: 2.2rem; min-width: 0; padding-inline: 0 }
}
