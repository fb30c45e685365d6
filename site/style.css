@import "stet/look";

/* The blue of the line that's painted along a marathon's course. */
@palette { color: #1d4ed8; gray: cool }

:root { --radius: 0.625rem; --night: linear-gradient(115deg, #0b1638, #16307e) }

h1 { font-weight: 800; letter-spacing: -0.02em }
form.full { max-width: none }
main.flow > section { border-top: 1px solid var(--border) }
.columns { align-items: start; --column-width: 21rem }
.stack.tight { gap: 0.5rem }
.notes { white-space: pre-line; overflow-wrap: anywhere }

/* A scroll bar that came as a desk's lists grew would move its tiles. */
html:has(.desk) { scrollbar-gutter: stable }

.sign-in { width: 100%; max-width: 24rem; margin-inline: auto }
.signed-out { visibility: hidden }
.sign-in-again { width: 26rem; border: 0; background: none; box-shadow: none }
.sign-in-again[open] { display: grid; gap: 1rem }
.sign-in-again > .row { order: -1 }
.sign-in-again::backdrop { background: var(--background) }
fieldset[name=code] { display: contents }

/* Running faster and slower than predicted have these colors wherever they're drawn. */
.fast { --tone: light-dark(#0891b2, #22d3ee) }
.slow { --tone: light-dark(#ea580c, #fb923c) }

.legend { display: flex; flex-wrap: wrap; gap: 0.25rem 1.25rem; font-size: 0.8125rem }
.key { display: inline-flex; align-items: center; gap: 0.375rem }
.key::before { content: ""; width: 0.75rem; height: 0.75rem; border-radius: 2px; background: var(--tone) }

/* On a phone, toasts go above the navigation bar. */
@media (max-width: 40rem) { .toasts { --toasts-inset: auto 1rem 4.5rem 1rem } }
