.scores { display: grid; grid-template-columns: repeat(auto-fit, minmax(16rem, 1fr)); gap: 1rem; margin-bottom: 1rem }
.score { padding: 1rem 1.2rem; border: 1px solid var(--border); border-radius: 12px; background: var(--card) }
.score h2 { margin: 0; font: 600 0.9rem var(--font-sans) }
.score strong { font: 700 2rem/1.4 var(--font-heading) }
.score p { margin: 0.4rem 0 0; color: var(--muted-foreground); font-size: 0.85rem }
.shares { display: flex; height: 8px; border-radius: 4px; background: var(--track); overflow: hidden }
.missed { background: var(--late) }
small { margin-inline-start: 0.4rem }
