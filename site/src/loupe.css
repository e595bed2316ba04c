.loupe {
  position: absolute;
  top: 3.25rem;
  left: 0.75rem;
  display: flex;
  align-items: center;
  gap: 0.8rem;
  max-width: calc(100% - 1.5rem);
  padding: 0.5rem 1.1rem 0.5rem 0.5rem;
  border: 1px solid #8a6c35;
  border-radius: 3rem 0.75rem 0.75rem 3rem;
  background: #17110a;
  box-shadow: 0 6px 18px rgb(0 0 0 / 0.5);
  pointer-events: none;
}

.coin {
  display: grid;
  flex: none;
  place-items: center;
  width: 5rem;
  height: 5rem;
  border-radius: 50%;
  outline: 2px dotted rgb(0 0 0 / 0.35);
  outline-offset: -8px;
  background: linear-gradient(135deg, #fff, var(--metal) 35%, color-mix(in srgb, var(--metal) 65%, #000));
  box-shadow: inset 0 0 0 3px rgb(0 0 0 / 0.25);
  color: #241603;
  font: 700 1.7rem var(--font-heading);
  text-shadow: 0 1px rgb(255 255 255 / 0.5);
}

.coin.long { font-size: 1.15rem; }

p { display: grid; margin: 0; font-size: 0.95rem; }
