.page { max-width: 92rem; margin: auto; padding: 0 clamp(1rem, 3vw, 2.5rem) }
footer { padding: 4rem 0 7rem; text-align: center; font-size: 0.85rem }
