ol { display: grid; gap: 0.25rem; margin: 0; padding: 0; list-style: none; }
li { margin: 0; }

.entry {
  display: grid;
  grid-template-columns: 7.5rem 1fr 6rem;
  align-items: center;
  gap: 0.5rem;
  width: 100%;
  padding: 0.4rem 0.7rem;
  border-radius: 6px;
  text-align: start;
}

.entry:hover { background: #2b2118; }
.entry[aria-current=true] { background: #33271a; box-shadow: inset 0 0 0 1px #8a6c35; }

.name, .result { display: grid; }
.result { grid-column: 3; text-align: end; }
small { color: var(--muted-foreground); }

.warning { margin: 0; }

.squares { display: flex; flex-wrap: wrap; gap: 3px; max-width: calc(12 * 16px); }
.squares > span { width: 13px; height: 13px; border: 1px solid #8a6c35; border-radius: 2px; }
.squares .crossed { display: grid; place-content: center; border: 0; color: #ff9c8a; font-size: 20px; }
.crossed svg { max-width: none; stroke-width: 3; }

@media (max-width: 30rem) {
  .entry { grid-template-columns: 1fr 0 auto; }
  .squares { grid-area: 2 / 1 / auto / -1; }
  .squares:empty { display: none; }
}
