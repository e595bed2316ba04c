.machine {
  --metal: var(--gold);
  position: relative;
  min-width: 0;
  border-radius: 12px;
  background: radial-gradient(120% 80% at 50% 0, #382a1d, #1d1510);
  box-shadow: 0 0 0 1px #5b4626, 0 14px 30px rgb(0 0 0 / 0.45);
}

.machine.drawn { --metal: var(--silver); }

header {
  display: flex;
  align-items: center;
  justify-content: space-between;
  gap: 0.5rem;
  min-height: 2.75rem;
  padding: 0.4rem 0.75rem 0;
}

h2 { margin: 0; color: var(--metal); font-size: 1.2rem; }
h2 small { margin-left: 0.3rem; font: 0.85rem var(--font-sans); white-space: nowrap; }

.verdict {
  display: flex;
  align-items: center;
  gap: 0.3rem;
  padding: 0.15rem 0.6rem;
  border: 1px solid;
  border-radius: 5px;
  color: var(--muted-foreground);
  font: 700 1.05rem var(--font-heading);
  text-decoration: none;
  white-space: nowrap;
}

.verdict[data-verdict=flagged] { color: #ff9c8a; }
.verdict[data-verdict=passed] { color: var(--chance); }

/* This shape matches `widest` and `height` in cabinet.stet. */
canvas { display: block; width: 100%; height: auto; aspect-ratio: 580 / 480; min-height: 480px; }
canvas:focus-visible { border-radius: 12px; outline-offset: -2px; }

@media (max-width: 30rem) {
  h2, .verdict { font-size: 0.95rem; }
}
