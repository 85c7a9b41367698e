.week { display: flex; border: 1px solid var(--border); border-radius: 12px; background: var(--card); overflow-x: auto; font-size: 0.72rem }

.key { --tone: var(--calm); flex: none; display: grid; align-content: center; gap: 0.15rem; padding-inline: 0.9rem }
.key h2 { margin: 0; font: 700 0.95rem/1.6 var(--font-heading) }
.sample { display: inline-block; width: 1.1rem; height: 0.6rem; margin-inline-end: 0.4rem }

.day { flex: 3 0 10.5rem; min-width: 0; padding-block: 0.35rem; border-left: 1px solid var(--border) }
.day p { display: flex; flex-wrap: wrap; justify-content: space-between; margin: 0 0.5rem 0.15rem }
.day p span { color: var(--muted-foreground); overflow-wrap: anywhere }
.day.closed { flex: 1 0 3.8rem; background: repeating-linear-gradient(120deg, var(--lane) 0 5px, transparent 5px 10px) }
.day.holiday { background: color-mix(in srgb, var(--holiday) 25%, transparent) }
.day.closed p { flex-direction: column }
.day.closed .hours { height: 1.5rem }

.hours { position: relative; height: 3.6rem; margin-inline: 1.1rem }
.gone { height: 100%; border-right: 2px solid var(--foreground); background: var(--lane) }

.spot { position: absolute; translate: -50% }
.pin { display: block; min-height: 0; padding: 0; text-align: center; font-size: 0.68rem; font-weight: 650; line-height: 0.95rem; width: 100%; white-space: nowrap }
.spot:focus-within { z-index: 1 }
.crowd { border: 1.5px solid var(--tone); border-radius: 4px; background: var(--lane); color: var(--tone) }
.crowd-list { max-width: min(24rem, 90vw) }
.listed { min-width: 0; padding-block: 0.2rem; font-size: 0.85rem; overflow: hidden; text-overflow: ellipsis; white-space: nowrap }
.listed small { display: block; font-size: 0.75rem }
.reply, .solution { border: 1.5px solid var(--tone); border-radius: 1rem }
.reply { background: var(--card); color: var(--tone) }
.solution { background: var(--tone); color: var(--card) }
