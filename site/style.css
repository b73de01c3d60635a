@import "stet/look";

/* The blue of an evening sky. The text is a little larger than usual, since two people read it at once. */
@palette { color: #4340a8 }
:root { --radius: 0.75rem; --font-size: 15px; --font-heading: "Iowan Old Style", Charter, Georgia, serif }

.account { display: flex; align-items: center; gap: 0.5rem; color: inherit; text-decoration: none }
.short-form { max-width: 28rem }

.doorway { padding-top: 12vh }
.doorway > hgroup { text-align: center }
.wordmark { display: flex; justify-content: center; align-items: center; gap: 0.6rem; margin-bottom: 0.5rem; font: 600 1.9rem var(--font-heading); color: var(--primary-text) }

.sign-in { width: 100%; max-width: 24rem; margin-inline: auto }
.signed-out { visibility: hidden }
.sign-in-again { width: 26rem; border: 0; background: none; box-shadow: none }
.sign-in-again[open] { display: grid; gap: 1rem }
.sign-in-again > .row { order: -1 }
.sign-in-again::backdrop { background: var(--background) }
fieldset[name=code] { display: contents }

.under { display: block }
.typed { white-space: pre-line; overflow-wrap: anywhere }
.facts { display: grid; grid-template-columns: max-content minmax(0, 1fr); gap: 0.6rem 1.5rem }
.facts dt { color: var(--muted-foreground); font-weight: normal }
.facts dd { margin: 0; overflow-wrap: anywhere }
@media print { .unprinted { display: none } }
