/* The finder. Its dark panels are the night sky, and what's said aloud is lit like a lamp. */
:root {
  --lamp: #ffd58a;
  --sky: radial-gradient(120% 140% at 100% 0%, #4a46b4, #23215f 55%, #17163f);
}
.welcome, .asking {
  display: grid;
  gap: 1rem;
  padding: 1.5rem;
  border-radius: 1.25rem;
  background: var(--sky);
  color: #fff;
}
.welcome { padding: clamp(1.25rem, 5vw, 3.5rem) }
:is(.welcome, .asking, .result, .answers) :is(h1, h2, p) { margin: 0 }
.welcome h1 { padding-bottom: 1rem; font-size: clamp(1.75rem, 4vw, 2.75rem) }
.welcome h1, .asking h2, .slip h2 { outline: none }
.eyebrow { color: var(--lamp); font-weight: 600 }

.tiles { display: grid; grid-template-columns: repeat(auto-fit, minmax(8.5rem, 1fr)); gap: 0.75rem }
.tile {
  display: grid;
  grid-template-columns: 1fr;
  justify-items: start;
  align-content: start;
  gap: 0.15rem;
  padding: 1.25rem 1rem;
  border: 1px solid #ffffff30;
  border-radius: 1rem;
  background: #ffffff12;
  color: inherit;
  text-align: start;
}
.tile:hover { border-color: var(--lamp); background: #ffffff22 }
.tile svg { width: 2rem; height: 2rem; margin-bottom: 1rem; color: var(--lamp) }
.tile strong { font-size: 1.1rem }
.tile small, .why { color: #d6d5f5 }

.ground-rules {
  display: grid;
  grid-template-columns: repeat(auto-fit, minmax(15rem, 1fr));
  gap: 1.5rem;
  padding: 1rem 0.5rem;
  list-style: none;
}
.ground-rules li { display: flex; gap: 0.75rem; margin: 0; color: var(--muted-foreground) }
.ground-rules svg { flex: none; width: 1.4rem; height: 1.4rem; color: var(--primary-text) }
.ground-rules strong { display: block; color: var(--foreground) }

.toolbar { display: flex; flex-wrap: wrap; justify-content: space-between; gap: 0.5rem 1rem }
.toolbar .segmented { flex-wrap: nowrap; max-width: 100%; overflow-x: auto }
.toolbar button { flex: none }
.toolbar .kinds { flex-wrap: wrap }
.toolbar .kinds button { flex-grow: 1 }
.desk { display: grid; gap: 1.5rem 2rem; align-items: start; padding-top: 0.5rem }
@media (min-width: 52rem) {
  .desk {
  grid-template-columns: minmax(0, 5fr) minmax(0, 6fr);
  grid-template-rows: auto 1fr;
  row-gap: 1rem;
}
  .results { grid-area: 1 / 2 / span 2 }
}

.asking h2 {
  min-height: 2.4em;
  font: 600 1.75rem / 1.2 var(--font-heading);
  overflow-wrap: anywhere;
}
.replies { display: grid; grid-auto-flow: column; grid-auto-columns: 1fr; gap: 0.5rem }
.replies button {
  height: 3.25rem;
  background: #fff;
  color: #17163f;
  font-size: 1.1rem;
  font-weight: 600;
}
.replies button:active { background: var(--lamp) }
.replies .skip:not(:active) { box-shadow: inset 0 0 0 1px #fff; background: none; color: #fff }
.enough { padding-top: 1rem; border-top: 1px solid #ffffff30; color: var(--lamp) }
.assurance {
  display: flex;
  align-items: center;
  gap: 0.5rem;
  padding-top: 0.75rem;
  color: var(--muted-foreground);
  font-size: 0.9rem;
}

.results { display: grid; gap: 1.5rem }
.suitable { --tone: light-dark(#15693c, #6fd89a) }
.possible { --tone: light-dark(#8a5300, #f2bd62) }
.ruled_out { --tone: var(--muted-foreground) }
.group h2 {
  display: flex;
  align-items: center;
  gap: 0.5rem;
  margin-bottom: 0.6rem;
  color: var(--tone);
}
.group ul { display: grid; gap: 0.5rem; margin: 0; padding: 0; list-style: none }
.result {
  position: relative;
  display: grid;
  gap: 0.15rem;
  margin: 0;
  padding: 0.75rem 2.25rem 0.75rem 1rem;
  border: 1px solid color-mix(in srgb, var(--tone) 28%, transparent);
  border-radius: var(--radius);
  background: color-mix(in srgb, var(--tone) 6%, transparent);
  overflow-wrap: anywhere;
}
.result:hover { border-color: var(--tone) }
.result > .row { row-gap: 0 }
.result .reason { margin-bottom: 0.15rem }
.result > .row > svg {
  position: absolute;
  inset-inline-end: 0.75rem;
  top: 1rem;
  color: var(--muted-foreground);
  pointer-events: none;
}
.result h3 button { position: static; font: inherit; text-align: start }
.result h3 button::after { content: ""; position: absolute; inset: 0 }
.timing { color: var(--tone); font-size: 0.9rem; font-weight: 600 }
.ruled_out .result { border-style: dashed; background: none; color: var(--muted-foreground) }
@media (max-width: 30rem) {
  .timing { width: 100% }
}

.slip { width: 36rem }
