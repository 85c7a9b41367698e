.ticket-dialog { width: min(62rem, 100vw); max-width: 100vw }
.heading { display: flex; align-items: start; gap: 0.25rem }
.heading hgroup { flex: 1; min-width: 0; overflow-wrap: anywhere }
.heading button { margin: 0 }
.heading h2 { margin: 0; font-family: var(--font-heading); font-size: 1.6rem }
.heading p { display: flex; flex-wrap: wrap; align-items: center; gap: 0.4rem; margin: 0.2rem 0 0 }
.choices { display: flex; flex-wrap: wrap; gap: 0.5rem }
.choices .segmented { flex-wrap: wrap; max-width: 100%; height: auto }
.choices button { font-size: 0.82rem }
.accounts { margin-block: 1.5rem; display: grid; grid-template-columns: repeat(auto-fit, minmax(min(24rem, 100%), 1fr)); gap: 1.5rem }
