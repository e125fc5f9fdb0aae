.drawer { display: flex; flex-direction: column; gap: 0; width: min(22rem, 88vw); padding: 0 }
.scrolling { flex: 1; min-height: 0; margin: 0; padding: 1rem; overflow-y: auto }
.done { flex: none; margin: 0.8rem 1rem }

@media (width > 52rem) {
  .opener { display: none }
}
