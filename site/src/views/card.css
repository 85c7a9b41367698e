.ticket { flex: 1; min-width: 0; font-size: 0.8125rem; font-variant-numeric: tabular-nums }
.ticket > * { margin: 0 }

h3 { font: 600 0.9rem/1.3 var(--font-sans); padding-inline-end: 1.1rem; overflow-wrap: anywhere; text-wrap: wrap }

.who, .due, .other { color: var(--muted-foreground); font-size: 0.75rem }
.still { color: var(--soon); font-weight: 600 }
.ticket .still { margin-top: 0.4rem; font-size: 0.75rem }
.who { overflow: hidden; text-overflow: ellipsis; white-space: nowrap }

.pressing, .other { display: flex; flex-wrap: wrap; justify-content: space-between; align-items: center }
.pressing span, .other span { display: inline-flex; align-items: center; gap: 0.25rem }
.pressing { margin-top: 0.5rem }
.pressing strong { color: var(--tone); font-size: 0.95rem }
.other { margin-top: 0.4rem; padding-top: 0.4rem; border-top: 1px solid var(--border) }

.meter { height: 5px; margin-block: 0.2rem; border-radius: 3px; background: var(--track); overflow: hidden }
.meter div { height: 100%; background: var(--tone); transition: width 0.3s }

.badges { display: flex; flex-wrap: wrap; gap: 0.25rem; margin-top: 0.5rem }
.badges .reply { margin-inline-start: auto; font-size: 0.75rem }
h3 button { font: inherit; text-align: start; white-space: normal }
h3 span { display: -webkit-box; -webkit-box-orient: vertical; -webkit-line-clamp: 3; overflow: hidden }
.ticket:hover h3 button { text-decoration: underline }
