.suggestion { display: flex; align-items: center; gap: 0.6rem; width: 100% }
.what { flex: 1 }
.backdrop { flex: none; width: 2.2rem; margin-block: 0.15rem; border-radius: 0.4rem }
