@import "stet/look";

/* The blue of the line that's painted along a marathon's course. */
@palette { color: #1d4ed8; gray: cool }

:root { --radius: 0.625rem }

h1 { font-weight: 800; letter-spacing: -0.02em }
form.full { max-width: none }
.columns { align-items: start }
.stack.tight { gap: 0.5rem }
.notes { white-space: pre-line; overflow-wrap: anywhere }

.sign-in { width: 100%; max-width: 24rem; margin-inline: auto }
.signed-out { visibility: hidden }
.sign-in-again { width: 26rem; border: 0; background: none; box-shadow: none }
.sign-in-again[open] { display: grid; gap: 1rem }
.sign-in-again > .row { order: -1 }
.sign-in-again::backdrop { background: var(--background) }
fieldset[name=code] { display: contents }
