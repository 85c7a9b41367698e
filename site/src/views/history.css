h3 { margin: 0; font: 650 1rem var(--font-sans) }
ol { margin: 0.4rem 0 0.7rem; padding: 0; list-style: none; font-size: 0.85rem }
li { display: grid; grid-template-columns: 10rem 1fr; overflow-wrap: anywhere }
li small { grid-column: 2 }

/* This stops short of the corner where toasts appear. */
form { display: grid; grid-template-columns: 1fr auto; gap: 0.5rem; max-width: 34rem }
