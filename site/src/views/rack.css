.rack { position: relative; display: flex; flex-direction: column; gap: 1rem; min-width: 0; min-height: 100dvh; outline: none }
#rack-top { position: absolute; width: 1px; height: 1px; scroll-margin-top: 0.5rem }
header { display: flex; align-items: center; gap: 0.5rem }
h2 { margin-inline-end: auto; font-size: 1.6rem; white-space: nowrap }
.search { flex: 0 1 22rem; min-width: 0 }
.search :global(input) { width: 100% }
select { width: auto; min-width: 0 }
footer { display: grid; justify-items: center; gap: 0.6rem; padding-top: 1.5rem }

.cards {
  display: grid;
  grid-template-columns: repeat(auto-fill, minmax(min(13rem, 44%), 1fr));
  gap: 2rem clamp(1rem, 2vw, 1.4rem);
  margin: 0;
  padding: 0;
  list-style: none;
}

.ticked { display: flex; flex-wrap: wrap; gap: 0.4rem }
.tag { border-radius: 2rem }
.near-misses { margin-top: -0.3rem; font-size: 0.85rem }
.more-room { align-self: start; background: var(--tape); color: #2b2208; scroll-margin-block: var(--clearance) }

.nothing {
  display: grid;
  justify-items: center;
  gap: 0.7rem;
  padding: 4rem 1rem;
  border-radius: 0.8rem;
  background: var(--panel);
  text-align: center;
}

.nothing > :global(svg) { width: 3rem; height: 3rem; stroke-width: 1 }
.nothing .row { justify-content: center }
.nothing button { border-color: var(--input); background: var(--background) }

@media (max-width: 52rem) {
  header {
    position: sticky;
    top: 0;
    z-index: 2;
    display: grid;
    grid-template-columns: minmax(0, 1fr) 8.5rem;
    padding: 0.5rem 0;
    background: var(--background);
  }
}
