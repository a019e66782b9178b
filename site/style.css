@import "stet/look";

@palette { color: #14598c; gray: cool }

:root {
  --font-heading: "Iowan Old Style", Charter, Georgia, "Liberation Serif", serif;
  --font-message: ui-monospace, "SF Mono", Menlo, Consolas, "DejaVu Sans Mono", monospace;
  --navy: #0c2438;
}

h1 { font-size: 1.9rem }
h2 { font-size: 1.25rem }

/* The dark theme's grays look muddy on navy. */
.shell > header, .handset {
  --background: var(--navy);
  --secondary: #1d3d57;
  --accent: #284d6b;
  --muted-foreground: #a9bfd1;
  background: var(--navy);
}

.hint { margin-top: -0.75rem }
@media (max-width: 48rem) { .toasts { --toasts-inset: auto 1rem 4.5rem auto } }
.account { --gap: 0.5rem; color: inherit; text-decoration: none }
.form-card { max-width: 32rem }

.label { font: 700 0.85rem var(--font-message); letter-spacing: 0.03em; color: var(--primary-text) }
.label-field { font-family: var(--font-message); text-transform: uppercase }
.urgencies { display: grid; gap: 0.5rem }
.urgencies label { display: flex; align-items: center; gap: 0.6rem }
.urgencies .badge { flex: none; width: 4.5rem; justify-content: center }

/* The work is on the left, and the message or the notes are beside it. */
.workspace { display: grid; grid-template-columns: minmax(0, 1fr); gap: 2rem; align-items: start; overflow-wrap: anywhere }
@media (min-width: 60rem) { .workspace { grid-template-columns: minmax(0, 1fr) 26rem } }

.fill-critical, .edge-critical { --urgency: #e5534b }
.fill-urgent, .edge-urgent { --urgency: #e8a33d }
.fill-routine, .edge-routine { --urgency: #4c9fdb }
.fill-low, .edge-low { --urgency: #93a4b3 }
.fill-ending { --urgency: #dfe9d3 }

.queue { --gap: 1.75rem }
.group { --gap: 0.6rem }
.group ul { --gap: 0.6rem; margin: 0; padding: 0; list-style: none }
.question { --gap: 0.4rem; position: relative; padding: 0.8rem 1rem; border-inline-start: 4px solid var(--urgency) }
.question:hover { background: var(--muted) }
.question .row { --gap: 0.6rem }
.question > a { color: inherit; font-weight: 500; font-size: 1rem; text-decoration: none }
.question > a::after { content: ""; position: absolute; inset: 0 }
.answer { font: 0.82rem/1.45 var(--font-message); color: var(--muted-foreground) }
.call-to-answer { color: var(--primary-text); font-weight: 600 }

.panel { order: -1 }
@media (min-width: 60rem) { .panel { order: 0; position: sticky; top: 5rem } }
.handset { padding: 1.25rem; border: 1px solid #ffffff22; border-radius: 1rem; color: var(--foreground) }
.handset > .primary { width: 100%; min-height: 2.6rem; font-weight: 600 }

/* A message looks as it will on the boat's little screen. */
.message-text, .blank-message { padding: 1rem; border-radius: 0.5rem; font: 0.95rem/1.6 var(--font-message) }
.message-text { background: #dfe9d3; color: #16240f; white-space: pre-wrap; overflow-wrap: anywhere; box-shadow: inset 0 1px 4px #0003 }
.blank-message { border: 1px dashed #ffffff44; color: var(--muted-foreground) }

/* A draft can change at any moment, so it's copied by the button, which holds it still. */
.draft .message-text { user-select: none }
.copied .message-text { user-select: all }

.gauge-block { display: grid; gap: 0.4rem }
.gauge { width: 100%; height: 0.6rem; border-radius: 0.3rem; background: #8298ab44 }
.gauge rect { fill: var(--urgency) }

.question-header { --gap: 0.6rem }
.question-header h1 { max-width: 52rem; font-size: 1.6rem; line-height: 1.25; white-space: pre-line; overflow-wrap: anywhere }
.recheck { align-items: center; justify-content: space-between }
.workspace form button + button { margin-inline-start: 0.5rem }
.wording { display: grid; gap: 0.3rem }
.wording input { width: fit-content }
.wording textarea { font-family: var(--font-message) }
.forecast { flex: 1 1 14rem; margin-block: auto; white-space: normal }
.revisions .stack { --gap: 0.5rem }
.wordings { display: grid; grid-template-columns: 3rem minmax(0, 1fr); gap: 0.25rem 0.5rem; align-items: baseline; margin: 0 }
.wordings dt { color: var(--muted-foreground) }
.wordings dd { margin: 0 }

.notes { padding: 1.25rem; border-radius: 1rem; background: var(--selected) }
.notes form { gap: 0.6rem }
.notes button { justify-self: end; border: 1px solid var(--input); background: var(--card) }
.note { display: grid; grid-template-columns: auto minmax(0, 1fr); gap: 0.6rem }
.note p { white-space: pre-line }

.asked { overflow-wrap: anywhere }
@media (min-width: 48rem) { .asked { padding-block: 0.4rem } }

.discarded { --gap: 0.75rem }
.discarded > * { margin-block: 0 }
.log-day { border-top: 1px solid var(--border) }
.logged div > .badge { margin-inline-end: 0.4rem }
.logged { --column-width: 20rem; align-items: start; overflow-wrap: anywhere }

.doorway { display: grid; grid-template-columns: minmax(0, 24rem); place-content: center; padding: 1rem; min-height: 100dvh; background: linear-gradient(var(--background) 35%, var(--selected)) }
.shell .doorway { min-height: 50dvh; background: none }
.emblem { width: 2.5rem; height: 2.5rem; color: var(--primary-text) }
.sign-in { width: 100%; max-width: 24rem; margin-inline: auto }
.signed-out { visibility: hidden }
.sign-in-again { width: 26rem; border: 0; background: none; box-shadow: none }
.sign-in-again[open] { display: grid; gap: 1rem }
.sign-in-again > .row { order: -1 }
.sign-in-again::backdrop { background: var(--background) }
