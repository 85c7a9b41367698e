.entries { display: grid; gap: 0.5rem; container-type: inline-size; outline: none }
.entries > button { justify-self: start }
.entry { display: grid; grid-template-columns: 1rem 1fr 1fr auto; align-items: center; gap: 0.3rem 0.4rem }
.entry select, .entry input { width: 100%; min-width: 0 }

@container (width < 31rem) {
  .entry { grid-template-columns: 1rem 1fr auto }
  .entry input { grid-area: 2 / 2 }
}
