#card {
  --ink: #2c1f10;
  --faded-ink: #65523a;
  display: grid;
  scroll-margin: 1rem;
  gap: 0.9rem;
  padding: clamp(1.4rem, 3vw, 2.25rem);
  border-radius: 6px;
  outline: 3px double #a88a55;
  outline-offset: -11px;
  background: radial-gradient(120% 100% at 30% 10%, #fbf4e0, #ebdbb4);
  box-shadow: 0 14px 30px rgb(0 0 0 / 0.45);
  color: var(--ink);
}

header { display: flex; flex-wrap: wrap; align-items: center; justify-content: space-between; gap: 0.75rem; }
h2 { font-size: 2rem; line-height: 1.1; }
h2, h3, p, ol { margin: 0; }
.subject, .comparison, .habit p, details ul { color: var(--faded-ink); font-size: 0.92rem; }

.stamp {
  padding: 0.15rem 0.8rem;
  border: 4px double;
  border-radius: 6px;
  color: var(--faded-ink);
  font: 700 1.35rem var(--font-heading);
  letter-spacing: 0.1em;
  text-transform: uppercase;
  rotate: -5deg;
}

.stamp[data-verdict=flagged] { color: #a8271b; }
.stamp[data-verdict=passed] { color: #1f4f9c; }

ol { padding: 0; list-style: none; }

.habit {
  display: flex;
  flex-wrap: wrap;
  align-items: center;
  gap: 0.3rem 1rem;
  margin: 0;
  padding: 0.7rem 0;
  border-top: 1px solid #cdb787;
}

.habit h3 { flex: 1 1 14rem; font-size: 1.3rem; }
.habit .link { color: #1f4f9c; font-size: inherit; }
.habit p { flex: 1 1 100%; }

.gauge {
  position: relative;
  width: 8rem;
  height: 1.9rem;
  margin-inline: 1.9rem;
  background: linear-gradient(#a88a55 0 0) center / 100% 2px no-repeat;
}

.range { position: absolute; top: 25%; height: 50%; border-inline: 2px solid #2f62b5; background: #b4cbee; }

.marker {
  position: absolute;
  display: grid;
  place-items: center;
  width: 1.9rem;
  height: 100%;
  border: 2px solid #8f5f14;
  border-radius: 50%;
  background: #eab648;
  font-size: 0.7rem;
  font-weight: 700;
}

.marker.below { translate: -100%; }

details { margin: 0; padding: 0; border: 0; }
summary { padding-block: 0.25rem; }

.broken { padding-top: 0.7rem; border-top: 1px solid #cdb787; font-weight: 600; }

footer button { border: 1px solid var(--ink); background: none; color: var(--ink); }
footer button.primary { background: var(--ink); color: #fbf4e0; }
footer button:hover { box-shadow: 0 0 0 2px #a88a55; }

@media (prefers-reduced-motion: no-preference) {
  .stamp { animation: stamp 0.25s ease-in; }
}

@keyframes stamp { from { opacity: 0; scale: 1.3; } }
