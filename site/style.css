@import "stet/look";

@palette { color: #0f6e66; gray: warm }

:root {
  --font-heading: "Iowan Old Style", "Palatino Linotype", Georgia, serif;
  --lane: light-dark(#efebe1, #2b2824);
  --track: light-dark(#ddd7c9, #403c36);
  --calm: light-dark(#0f766e, #5fd0c2);
  --soon: light-dark(#a85a00, #f5b556);
  --late: light-dark(#c0262d, #ff8f8a);
  --paused: light-dark(#5b5bb8, #aeb0f7);
  --holiday: light-dark(#e6b84c, #a8832b);
}

.tone-calm, .tone-kept { --tone: var(--calm) }
.tone-soon { --tone: var(--soon) }
.tone-late { --tone: var(--late) }
.tone-paused { --tone: var(--paused) }

.badge { font-size: 0.72rem }
.badge.priority-urgent { background: var(--foreground); color: var(--background) }
.badge.priority-high { box-shadow: inset 0 0 0 1px var(--foreground); color: var(--foreground) }

.lamp {
  display: inline-block;
  width: 0.5rem;
  height: 0.5rem;
  margin-inline-end: 0.35rem;
  border: 1.5px solid var(--muted-foreground);
  border-radius: 50%;
}

.lamp.lit { border-color: var(--calm); background: var(--calm) }

.app { max-width: 105rem; margin-inline: auto; padding: 0 clamp(0.75rem, 2vw, 1.5rem) 2rem }

.masthead { display: flex; flex-wrap: wrap; align-items: center; gap: 0.5rem 1rem; padding-block: 0.8rem }
.masthead h1 { display: flex; align-items: center; gap: 0.4rem; margin: 0 1rem 0 0; font-size: 1.4rem }
.masthead h1 svg { color: var(--calm) }
.masthead .segmented { margin-inline-start: auto }

.shade-counted { background-color: var(--calm) }
.shade-closed { background-color: var(--track) }
.shade-holiday { background-color: var(--holiday) }
.shade-customer { background-color: var(--paused) }
.shade-done { background-color: color-mix(in srgb, var(--calm) 18%, var(--card)) }
.swatch { display: inline-block; width: 0.75rem; height: 0.75rem; margin-inline-end: 0.4rem; border-radius: 3px; vertical-align: -0.08rem }

dialog.confirm p { white-space: pre-line; overflow-wrap: anywhere }

.masthead [role="tablist"] { margin: 0; border: 0; box-shadow: none }
main [role="tabpanel"] { margin: 0; padding: 0 }

@media (width < 48rem) {
  .masthead { gap: 0.4rem }
  .masthead h1 { flex: 1 0 50%; margin: 0 }
  .masthead [role="tablist"], .masthead .segmented { order: 1 }
  .masthead [role="tablist"] { gap: 0.6rem }
  .masthead [role="tab"], .masthead .segmented button { font-size: 0.78rem }
  .masthead .segmented button { padding-inline: 0.35rem }
}
