/* The strip along the top is a tape measure. */
.fitting-room {
  display: flex;
  flex-wrap: wrap;
  gap: 0.8rem 2rem;
  align-items: center;
  min-width: 0;
  padding: 1.9rem 1.3rem 0.9rem;
  border-radius: 0.8rem;
  background:
    repeating-linear-gradient(90deg, #0000 0 39px, #4a3a10 39px 40px) 0 0 / 100% 11px no-repeat,
    repeating-linear-gradient(90deg, #0000 0 7px, #4a3a10 7px 8px) 0 0 / 100% 6px no-repeat,
    linear-gradient(var(--tape), var(--tape)) 0 0 / 100% 17px no-repeat,
    var(--panel);
}

.entries { flex: 1 1 19rem; display: grid; gap: 0.5rem; min-width: 0 }
.fitting-room > :global(.your-sizes) { flex: 1.4 1 29rem; min-width: 0 }

header, footer { display: flex; justify-content: space-between; align-items: center; gap: 0.6rem }
h2 { font-size: 1.25rem }
footer, footer button { font-size: 0.75rem }
footer p { color: var(--muted-foreground) }
footer button { flex: none }

.fields { display: grid; grid-template-columns: repeat(3, minmax(0, 1fr)); gap: 0.6rem }
.fields label { gap: 0.2rem }
.fields :is(input, select) { width: 100%; min-width: 0 }
.fields small { font-size: 0.72rem }

fieldset { display: block; min-width: 0; margin: 0; padding: 0; border: 0 }
legend { margin-bottom: 0.2rem; padding: 0; font-size: 0.8rem; font-weight: 400 }
/* These are quieter than the fields above them, since most shoppers will leave them alone. */
select { background-color: var(--panel) }
.next-size { justify-self: start; font-size: 0.8rem; font-weight: 400 }

@media (max-width: 34rem) {
  .fitting-room { padding-inline: 0.7rem }
  .fields { gap: 0.4rem }
  .fields .input { gap: 0.2rem; padding-inline: 0.5rem }
  .input > * { margin: 0; padding-inline: 0 }
  select { padding-inline: 0.5rem 1.6rem }
}

@media (pointer: coarse) {
  .next-size { padding-block: 0.6rem }
}
