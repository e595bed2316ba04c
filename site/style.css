@import "stet/look";

@palette { color: #e2b04a; gray: warm }

:root {
  --font-size: 1rem;
  --font-heading: "Iowan Old Style", "Palatino Linotype", "Times New Roman", serif;
  --gold: #f0c566;
  --silver: #d5dce4;
  --tarnish: #6fd0aa;
  --chance: #9cc4ff;
}

html { background: #120e0b; }
body { background: radial-gradient(90rem 40rem at 50% 0, #2a1f15, #120e0b) no-repeat #120e0b; }

main {
  display: grid;
  grid-template-columns: minmax(0, 1fr);
  gap: 1.25rem;
  max-width: 92rem;
  margin: 0 auto;
  padding: 1.25rem clamp(0.75rem, 3vw, 2.5rem) 3rem;
  background: none;
}

.masthead, .reports, .machines {
  display: grid;
  grid-template-columns: repeat(2, minmax(0, 1fr));
  gap: 1.25rem;
  align-items: start;
}

h1 { color: var(--gold); font-size: clamp(1.8rem, 3.1vw, 2.8rem); line-height: 1.1; }
hgroup p { max-width: 35rem; margin-top: 0.6rem; font-size: 1rem; }

h2, h3, [role=tab] { font-family: var(--font-heading); letter-spacing: 0; }
[role=tab] { font-size: 1.2rem; font-weight: 700; }

/* Five tabs wrap, so that Size and Jumps are never scrolled out of sight. */
[role=tablist]:has([role=tab]:nth-child(4)) { flex-wrap: wrap; row-gap: 0; }

.badge.tarnished { background: #173f33; color: #9fe6c9; font-family: var(--font-sans); }

.explanation { display: flex; flex-wrap: wrap; align-items: center; gap: 0.5rem; margin: 0.5rem 0 0.75rem; }
.explanation p { flex: 1 1 20rem; margin: 0; color: var(--muted-foreground); }
.roll { min-width: 9.5rem; }

@media (prefers-reduced-motion: reduce) {
  .roll { display: none; }
}

.panel { display: grid; grid-template-columns: minmax(0, 1fr); gap: 0.6rem; padding: 1rem; border: 1px solid #3d2f1c; border-radius: 12px; background: #1b1510; }
.panel > header { display: flex; align-items: center; justify-content: space-between; gap: 1rem; }
.panel h2 { margin: 0; color: var(--gold); font-size: 1.3rem; }
.note { margin: 0; color: var(--muted-foreground); font-size: 0.9rem; }

.unjudged { margin: 0.75rem 0 0; }

.legend {
  display: flex;
  flex-wrap: wrap;
  gap: 0.25rem 2rem;
  margin: 0.75rem 0 0;
  padding: 0;
  color: var(--muted-foreground);
}

.legend li { display: flex; align-items: center; gap: 0.5rem; margin: 0; }
.swatch { flex: none; width: 1.25rem; height: 1rem; }
.swatch.band { border-block: 2px solid var(--chance); background: #2b374a; }
.swatch.tarnish { border-radius: 3px; background: linear-gradient(#9adcc0, #55a587); }

@media (max-width: 52rem) {
  .masthead, .reports, .machines { grid-template-columns: minmax(0, 1fr); }
  [role=tab] { flex: 1 1 0; flex-direction: column; justify-content: end; height: auto; padding-block: 0.4rem; font-size: 1rem; line-height: 1.15; white-space: normal; }
}

@media (max-width: 40rem) {
  [role=tablist]:has([role=tab]:nth-child(4)) { column-gap: 0; }
  [role=tablist]:has([role=tab]:nth-child(4)) [role=tab] { flex-basis: 30%; }
  .badge.tarnished { padding-inline: 0.25rem; }
}
