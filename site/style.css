@import "stet/look";

@palette { color: #14598c; gray: cool }

:root {
  --font-heading: "Iowan Old Style", Charter, Georgia, "Liberation Serif", serif;
  --font-message: ui-monospace, "SF Mono", Menlo, Consolas, "DejaVu Sans Mono", monospace;
  --navy: #0c2438;
}

h1 { font-size: 1.9rem }
h2 { font-size: 1.25rem }

.shell > header { background: var(--navy) }
.account { --gap: 0.5rem; color: inherit; text-decoration: none }
.form-card { max-width: 32rem }

.label { font: 700 0.85rem var(--font-message); letter-spacing: 0.03em; color: var(--primary-text) }
.label-field { font-family: var(--font-message); text-transform: uppercase }
.urgencies { display: grid; gap: 0.5rem }
.urgencies .badge { width: 4.5rem; justify-content: center }

.doorway { display: grid; align-items: center; min-height: 100dvh; background: linear-gradient(var(--background) 35%, var(--selected)) }
.emblem { width: 2.5rem; height: 2.5rem; color: var(--primary-text) }
.sign-in { width: 100%; max-width: 24rem; margin-inline: auto }
.signed-out { visibility: hidden }
.sign-in-again { width: 26rem; border: 0; background: none; box-shadow: none }
.sign-in-again[open] { display: grid; gap: 1rem }
.sign-in-again > .row { order: -1 }
.sign-in-again::backdrop { background: var(--background) }
fieldset[name=code] { display: contents }
