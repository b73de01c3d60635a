@import "stet/look";

/* The blue of an evening sky. The text is larger than usual, since two people read it at once. */
@palette { color: #4340a8 }
:root {
  --radius: 0.75rem;
  --font-size: 15px;
  --font-heading: "Iowan Old Style", Charter, Georgia, serif;
}

.account { display: flex; align-items: center; gap: 0.5rem; color: inherit; text-decoration: none }
.short-form { max-width: 28rem }

/* Signing in. */
.doorway { padding-top: 12vh }
.doorway > hgroup p { max-width: none; text-align: center }
.wordmark {
  display: flex;
  justify-content: center;
  align-items: center;
  gap: 0.6rem;
  margin-bottom: 0.5rem;
  font: 600 clamp(1.5rem, 6vw, 1.9rem) var(--font-heading);
  color: var(--primary-text);
}

.sign-in { width: 100%; max-width: 24rem; margin-inline: auto }
.signed-out { visibility: hidden }
.sign-in-again { width: 26rem; border: 0; background: none; box-shadow: none }
.sign-in-again[open] { display: grid; gap: 1rem }
.sign-in-again > .row { order: -1 }
.sign-in-again::backdrop { background: var(--background) }
fieldset[name=code] { display: contents }

/* A service's entry. */
.badge { font-family: var(--font-sans); letter-spacing: normal }
.service-name { min-width: min(18rem, 60vw) }
.under { display: block }
.typed { white-space: pre-line; overflow-wrap: anywhere }
.facts {
  display: grid;
  grid-template-columns: max-content minmax(0, 1fr);
  align-items: baseline;
  gap: 0.6rem 1.5rem;
}
.facts dt { color: var(--muted-foreground); font-weight: normal }
.facts dd { margin: 0; overflow-wrap: anywhere }
@media print { .unprinted { display: none !important } }

/* A service's form. Each day is a checkbox that's drawn as a button. */
.editor { max-width: 56rem }
.pair {
  display: grid;
  grid-template-columns: repeat(auto-fill, minmax(min(20rem, 100%), 1fr));
  gap: 1rem;
}
.opening { display: flex; flex-wrap: wrap; align-items: end; gap: 0.75rem }
/* A time's message gets a line of its own, so that the fields stay where they were. */
.opening > div { display: contents }
.opening > div > .field-error { order: 1; flex-basis: 100%; margin: 0 }
.days {
  display: grid;
  grid-template-columns: repeat(7, minmax(0, 2.9rem));
  gap: 0.25rem;
  margin: 0;
  padding: 0;
  border: 0;
}
.days label {
  position: relative;
  display: block;
  padding-block: 0.45rem;
  border: 1px solid var(--input);
  border-radius: 0.5rem;
  text-align: center;
  cursor: pointer;
}
.days input {
  position: absolute;
  inset: 0;
  width: 100%;
  height: 100%;
  margin: 0;
  opacity: 0;
  cursor: inherit;
}
.days label:has(:checked) {
  border-color: var(--primary);
  background: var(--primary);
  color: var(--primary-foreground);
}
.days label:has(:focus-visible) { outline: 2px solid var(--ring); outline-offset: 2px }

/* Flags, and the notices about samples and marks. */
.flagged {
  display: flex;
  align-items: baseline;
  gap: 0.4rem;
  color: light-dark(#a3321a, #ffab94);
  font-size: 0.9rem;
}
.flagged svg { flex: none; translate: 0 0.15em }
.discarded { flex-basis: 100%; max-width: none }
.flags li > :first-child { flex: 1 1 18rem }
.flags li > .row { flex: none }
.flags p { margin-block: 0.25rem }
.notice {
  display: flex;
  flex-wrap: wrap;
  justify-content: space-between;
  align-items: center;
  gap: 0.5rem 1rem;
  padding: 0.5rem 1rem;
  border-radius: var(--radius);
  background: light-dark(#fff4dc, #3a2d12);
}
.notice p { margin: 0; overflow-wrap: anywhere }
