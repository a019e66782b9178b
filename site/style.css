@import "stet/look";

@palette { color: #14598c; gray: cool }

:root {
  --font-heading: "Iowan Old Style", Charter, Georgia, "Liberation Serif", serif;
  --font-message: ui-monospace, "SF Mono", Menlo, Consolas, "DejaVu Sans Mono", monospace;
  --navy: #0c2438;
}

h1 { font-size: 1.9rem }
h2 { font-size: 1.25rem }

.shell > header { background: var(--navy) }
.account { --gap: 0.5rem; color: inherit; text-decoration: none }
.form-card { max-width: 32rem }

.label { font: 700 0.85rem var(--font-message); letter-spacing: 0.03em; color: var(--primary-text) }
.label-field { font-family: var(--font-message); text-transform: uppercase }
.urgencies { display: grid; gap: 0.5rem }
.urgencies .badge { width: 4.5rem; justify-content: center }

/* The work is on the left, and the message or the notes are beside it. */
.workspace { display: grid; grid-template-columns: minmax(0, 1fr); gap: 2rem; align-items: start; overflow-wrap: anywhere }
@media (min-width: 60rem) { .workspace { grid-template-columns: minmax(0, 1fr) 26rem } }

.question-header { --gap: 0.6rem }
.question-header h1 { max-width: 52rem; font-size: 1.6rem; line-height: 1.25; white-space: pre-line; overflow-wrap: anywhere }
.wording { display: grid; gap: 0.3rem }
.wording textarea { font-family: var(--font-message) }
.revisions .stack { --gap: 0.5rem }
.wordings { display: grid; grid-template-columns: 3rem minmax(0, 1fr); gap: 0.25rem 0.5rem; margin: 0 }
.wordings dt { color: var(--muted-foreground) }
.wordings dd { margin: 0 }

.doorway { display: grid; align-items: center; min-height: 100dvh; background: linear-gradient(var(--background) 35%, var(--selected)) }
.emblem { width: 2.5rem; height: 2.5rem; color: var(--primary-text) }
.sign-in { width: 100%; max-width: 24rem; margin-inline: auto }
.signed-out { visibility: hidden }
.sign-in-again { width: 26rem; border: 0; background: none; box-shadow: none }
.sign-in-again[open] { display: grid; gap: 1rem }
.sign-in-again > .row { order: -1 }
.sign-in-again::backdrop { background: var(--background) }
fieldset[name=code] { display: contents }
