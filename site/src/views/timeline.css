.timeline { margin-inline: 0; padding: 0.8rem 1.2rem; border: 1px solid var(--border); border-radius: 12px; font-size: 0.75rem }
.plot { position: relative; margin-left: 4.5rem; padding-bottom: 1.4rem }

.days { position: relative; height: 1.3rem; color: var(--muted-foreground) }
.days div { position: absolute; height: 100%; container-type: inline-size; border-left: 1px solid var(--track); white-space: nowrap }
.days span { display: none; padding-left: 0.3rem }

@container (width >= 4.4rem) { .days .long { display: inline } }
@container (1.6rem <= width < 4.4rem) { .days .short { display: inline } }

.track { position: relative; height: 1.6rem; margin-top: 0.4rem }
.track b { position: absolute; left: -4.5rem; line-height: 1.6rem; font-weight: 600 }
.track div { position: absolute; inset-block: 0; min-width: 1px }

.flag { display: inline-block; width: 0.6rem; height: 0.6rem; margin-right: 0.45rem; background: var(--foreground); rotate: 45deg }
.flag.missed { background: var(--late) }
.track .flag { position: absolute; z-index: 1; top: 0.5rem; margin-left: -0.3rem; outline: 2px solid var(--popover) }

/* What's still to come is veiled. */
.future {
  position: absolute;
  inset: 1.3rem 0 1.1rem;
  border-left: 2px solid var(--foreground);
  background: repeating-linear-gradient(120deg, var(--popover) 0 2px, color-mix(in srgb, var(--popover) 35%, transparent) 2px 6px);
  pointer-events: none;
}

.future span { position: absolute; top: 100%; translate: -50%; font-weight: 650 }

figcaption { display: flex; flex-wrap: wrap; justify-content: center; gap: 0.1rem 1rem; margin-top: 0.3rem; font-size: inherit }
