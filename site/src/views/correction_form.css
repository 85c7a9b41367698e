.correction { max-width: 38rem; padding: 1rem; border: 1px solid var(--border); border-radius: 12px }
h3 { margin: 0; font: 650 1rem var(--font-sans) }
hgroup p { margin: 0.2rem 0 0; font-size: 0.85rem }
