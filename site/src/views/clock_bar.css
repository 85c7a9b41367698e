.clock-bar { display: flex; flex-wrap: wrap; align-items: center; gap: 0.25rem 1rem; min-height: 2rem; margin-block: 0.7rem }
.clock-bar p { margin: 0 }
.now { font-size: 1.05rem; font-weight: 650; font-variant-numeric: tabular-nums }
.desk-status, .controls > span { color: var(--muted-foreground); font-size: 0.85rem }
.controls { display: flex; flex-wrap: wrap; align-items: center; gap: 0.35rem; margin-inline-start: auto }
