.account { min-width: 0; font-size: 0.85rem }
.account > header { display: flex; justify-content: space-between; align-items: baseline; gap: 1rem }
.account > header strong { color: var(--tone); font-size: 1.25rem; white-space: nowrap }
h3 { display: flex; align-items: center; gap: 0.35rem; margin: 0; font: 650 1rem var(--font-sans) }
p { margin: 0.15rem 0 }
.miss { color: var(--late); font-weight: 600 }
.withdrawn { color: var(--soon); overflow-wrap: anywhere }
.sum { margin-block: 0.6rem 0.3rem; padding: 0.45rem; border-radius: 8px; background: var(--lane); text-align: center }
.stretches { max-height: 32rem; font-size: 0.82rem }
small { display: block; margin-inline-start: 1.15rem; color: var(--muted-foreground); font-size: 0.72rem }
