.board {
  position: relative;
  display: grid;
  grid-template-columns: repeat(5, minmax(14.25rem, 1fr));
  grid-template-rows: auto minmax(0, 1fr) auto;
  column-gap: 0.625rem;
  overflow-x: auto;
}

/* The lists all start and end level, so the nearest to any point of a lane is its own. */
.lane { display: grid; grid-template: subgrid / minmax(0, 1fr); grid-row: span 3; border: 1px solid transparent; border-radius: 12px; background: var(--lane) }
#lane-customer, #lane-solved { background: none; border: 1px dashed var(--track) }

.lane > header { display: grid; grid-template-columns: 1fr auto; padding: 0.7rem 0.8rem 0.2rem }
h2 { margin: 0; font: 650 0.9rem/1.5 var(--font-sans) }
.count { color: var(--muted-foreground) }
.lane > header p { grid-column: 1 / -1; margin: 0; font-size: 0.75rem; color: var(--muted-foreground) }

.cards { display: flex; flex-direction: column; gap: 0.5rem; min-height: 14rem; padding: 0.5rem; overflow-y: clip }

.cards > :global(li) {
  position: relative;
  padding: 0.65rem 0.7rem;
  border: 1px solid var(--border);
  border-radius: 9px;
  background: var(--card);
  box-shadow: 0 1px 2px #0000000d;
}

/* A dragged card's gap takes only the room that its list has, since the board doesn't grow. */
.cards > :global(.sortable-gap) { flex-shrink: 1; min-height: 0; padding: 0 }
.board:not(.outside) .lane:has(:global(.sortable-gap)) { box-shadow: inset 0 0 0 1px var(--calm) }
.outside :global(.sortable-gap) { visibility: hidden }

/* This is the handle, by which a card is moved with the keys or by tapping. */
.cards > :global(li > button) { position: absolute; top: 0.3rem; right: 0.1rem }

.above { display: flex; flex-wrap: wrap; align-items: center; gap: 0.4rem 1rem; margin-block: 0.7rem; font-size: 0.85rem }
.above p { margin: 0 0 0 auto; color: var(--muted-foreground) }
.above input { width: 14.6rem }
.summary { display: flex; flex-wrap: wrap; gap: 0 1rem; margin: 0; padding: 0; list-style: none }
.summary li { margin: 0 }
.summary b { color: var(--tone); font-size: 1.05rem }
.lane > button { margin: 0 0.5rem 0.5rem }

@media (width < 48rem) {
  .above p { margin: 0; font-size: 0.75rem }
  .above input { width: 100% }
}
