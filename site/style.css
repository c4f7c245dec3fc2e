@import "stet/look";

/* Ink blue on warm paper, with a manila folder's yellow. Red and amber are kept for deadlines. */
@palette { color: #27548f; gray: warm }

:root { --manila: #f0c674 }

.path { font-family: var(--font-mono, ui-monospace, monospace); overflow-wrap: anywhere }
/* A click selects all of a path, since a drag can miss either end of one that has Hebrew there. */
span.path { white-space: break-spaces; user-select: all }
.folder-name { white-space: break-spaces }
.field { display: grid; gap: 0.25rem; align-content: start }
.field > small { color: var(--muted-foreground) }
.short-form { max-width: 28rem }
.pair { display: grid; grid-template-columns: repeat(auto-fit, minmax(10rem, 1fr)); gap: 1rem }
.choices { display: flex; flex-flow: row wrap; gap: 0.5rem 1.25rem }
.two-lines { display: inline-grid; line-height: 1.35; vertical-align: middle }
.two-lines strong { font-weight: 600 }
.two-lines small { font-weight: 400 }
.two-lines small:not([class]) { color: var(--muted-foreground) }

/* A dialog that opens from a table's cell would inherit the cell's text. */
td dialog { text-align: start; white-space: normal }

/* The frame */
.me { flex-wrap: nowrap; justify-content: space-between }
.me > a { display: flex; align-items: center; gap: 0.6rem; min-width: 0; color: inherit; text-decoration: none }
.me span { line-height: 1.25; overflow-wrap: anywhere }
.me small { display: block; color: var(--muted-foreground); text-transform: capitalize }

/* Requests */
.stats { padding-bottom: 0.75rem }
.request-form { max-width: 42rem }
.request-form .alert { max-width: none }
.request-form [role=status]:empty { display: none }
.request-cards { display: grid; gap: 0.75rem; padding: 0; list-style: none }
.request-cards > li { position: relative; display: grid; grid-template-columns: auto 1fr auto; gap: 1rem; align-items: start; margin: 0 }
.request-cards > li:hover { border-color: var(--primary) }
.request-cards svg { width: 2rem; height: 2rem; fill: var(--manila); stroke: #b98a2b; stroke-width: 1 }
.request-cards h2 { font-size: 1.1rem; line-height: 1.3; overflow-wrap: anywhere }
.request-cards a { color: inherit; text-decoration: none }
.request-cards a::after { content: ""; position: absolute; inset: 0 }
/* This lifts it over the card's link, so that it can be selected. */
.request-cards .path { position: relative }
.request-cards p { margin-top: 0.4rem }
@media (max-width: 40rem) {
  .request-cards > li { grid-template-columns: auto 1fr; gap: 0.5rem 0.75rem }
  .request-cards .badge { grid-column: 2; justify-self: start }
}
.request-link a { font-weight: 600; overflow-wrap: anywhere }
.request-header h1 { overflow-wrap: anywhere }
.request { display: grid; grid-template-columns: minmax(0, 1fr) 20rem; gap: 2rem 2.5rem; align-items: start }
.request > * { display: grid; grid-template-columns: minmax(0, 1fr); gap: 1.75rem }
.request section { display: grid; grid-template-columns: minmax(0, 1fr); gap: 0.75rem }
.request p, .request-cards h2 { margin: 0 }
.request h2 small { margin-inline-start: 0.3rem; font-size: 0.85rem; font-weight: 400 }
@media (max-width: 70rem) { .request { grid-template-columns: minmax(0, 1fr) } }
.backups > li { flex-wrap: wrap; align-items: center }
.backups > li > :first-child { flex: 1 1 11rem; overflow-wrap: anywhere }
.backups small { display: block }
.backups small.warning, .field > small.warning { color: var(--warning) }
.backups div > .badge { margin-top: 0.25rem }
.backups .try-next { margin-inline-end: 0.4rem }
.backups .clue { margin-top: 0.25rem; white-space: normal }
.backups .unlikely .label { color: var(--muted-foreground); font-weight: 400 }
.backups .buttons { --gap: 0.4rem; flex: none; justify-content: end; min-width: 12.75rem }
.backups .buttons:empty { display: none }
@media (min-width: 48rem) { .backups:has(button) .buttons:empty { display: flex } }
.outcomes { display: grid; gap: 0.5rem }
.outcomes label { display: flex; align-items: center; gap: 0.75rem; padding: 0.6rem 0.8rem; border: 1px solid var(--border); border-radius: var(--radius); cursor: pointer }
.outcomes label:has(:checked) { border-color: var(--primary); background: var(--selected) }
.needs { display: grid; gap: 0.25rem; margin: 0; padding: 0; list-style: none }
.needs li { display: flex; flex-wrap: wrap; align-items: center; gap: 0.2rem 0.4rem; margin: 0; white-space: normal }
.needs a { overflow-wrap: anywhere }
.lifetime, .coverage { text-align: end }
.facts { display: grid; grid-template-columns: 1fr 1fr; grid-auto-flow: dense; gap: 0.9rem 1rem }
.facts .email { grid-column: 1 / -1 }
.facts dt { color: var(--muted-foreground); font-size: 0.85rem; font-weight: 400 }
.facts dd { margin: 0; font-weight: 500; overflow-wrap: anywhere }
.prose { white-space: pre-wrap; overflow-wrap: anywhere }

/* Signing in */
.lobby { display: grid; grid-template-columns: 1fr 1fr; min-height: 100dvh }
.lobby > aside { display: grid; align-content: center; gap: 1rem; padding: clamp(1.5rem, 6vw, 6rem); background: #17304f; color: #dbe5f2; font-size: 1.1rem }
.lobby > aside > svg { width: 4rem; height: 4rem; color: var(--manila) }
.lobby > aside > p { margin: 0 }
.lobby .name { font-size: clamp(1.6rem, 3vw, 2.6rem); font-weight: 700; letter-spacing: -0.02em; line-height: 1.1; color: white }
.lobby > main { place-self: center; width: min(100%, 27rem); padding: 1.5rem }
@media (max-width: 48rem) {
  .lobby { grid-template: auto 1fr / 1fr }
  .lobby > aside { font-size: 1rem; gap: 0.5rem }
  .lobby > aside > svg { width: 2.5rem; height: 2.5rem }
  .lobby > main { align-self: start }
}
.sign-in { width: 100%; max-width: 24rem; margin-inline: auto }
.signed-out { visibility: hidden }
.sign-in-again { width: 26rem; border: 0; background: none; box-shadow: none }
.sign-in-again[open] { display: grid; gap: 1rem }
.sign-in-again > .row { order: -1 }
.sign-in-again::backdrop { background: var(--background) }
fieldset[name=code] { display: contents }
