.timeline { margin: 0; font-size: 0.85rem; color: var(--muted-foreground) }
.track { position: relative; height: calc(2.25rem + var(--levels) * 1.1rem); border-bottom: 2px solid var(--border) }
.band { position: absolute; top: 0; bottom: -2px; background: color-mix(in srgb, var(--manila) 26%, transparent); border-inline: 2px solid var(--manila) }

.pin { display: inline-block; width: 0.85rem; height: 0.85rem; border-radius: 50%; border: 2px solid var(--tint); background: var(--tint) }
.pin.candidate { --tint: var(--primary-text) }
.pin.unlikely { --tint: var(--primary-text); border-style: dotted; background: var(--background) }
.pin.good { --tint: var(--success-mark); border-radius: 2px }
.pin.turned-down { --tint: var(--warning); border-radius: 2px; background: linear-gradient(135deg, var(--tint) 50%, var(--background) 50%) }
.pin.failed { --tint: var(--destructive); border-radius: 2px; background: var(--background) }
.pin.ruled-out { --tint: var(--input); background: var(--background) }
.track .pin { position: absolute; bottom: calc(1rem + var(--level) * 1.1rem); translate: -50% }
.track .pin::after { content: ""; position: absolute; top: 100%; left: calc(50% - 1px); width: 2px; height: 1.1rem; background: var(--tint); opacity: 0.45 }

.ends { display: flex; justify-content: space-between; margin-top: 0.35rem; line-height: 1.3 }
.ends span { min-width: fit-content }
.ends span:first-child { text-align: end }
.ends strong { display: block; color: var(--foreground) }

figcaption { display: flex; flex-wrap: wrap; justify-content: center; gap: 0.25rem 1.1rem; margin-top: 0.25rem }
figcaption span { display: inline-flex; align-items: center; gap: 0.35rem }
figcaption .pin { width: 0.65rem; height: 0.65rem }
