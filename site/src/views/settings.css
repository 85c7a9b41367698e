.settings { display: grid; grid-template-columns: repeat(auto-fit, minmax(min(22rem, 100%), 1fr)); align-items: start; gap: 1rem }
section { padding: 1.2rem; border: 1px solid var(--border); border-radius: 12px; background: var(--card) }
h2 { margin: 0; font: 700 1.25rem var(--font-heading) }
section > p { margin: 0.3rem 0 1rem; color: var(--muted-foreground); font-size: 0.85rem }

section :global(.field-grid) { display: grid; grid-template-columns: auto 1fr 1fr; align-items: center; gap: 0.4rem 0.6rem }
section :global(.field-grid > input) { width: 100%; min-width: 0 }
