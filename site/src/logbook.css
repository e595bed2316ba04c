ol { display: grid; gap: 0.25rem; margin: 0; padding: 0; list-style: none; }
li { margin: 0; }

.entry {
  display: grid;
  grid-template-columns: 7.5rem 1fr 6rem;
  align-items: center;
  gap: 0.5rem;
  width: 100%;
  padding: 0.4rem 0.7rem;
  border-radius: 6px;
  text-align: start;
}

.entry:hover { background: #2b2118; }
.entry[aria-current=true] { background: #33271a; box-shadow: inset 0 0 0 1px #8a6c35; }

.name, .result { display: grid; }
.result { grid-column: 3; text-align: end; }
small { color: var(--muted-foreground); }

.squares { display: flex; flex-wrap: wrap; gap: 3px; }
.squares span { width: 9px; height: 9px; border: 1px solid #8a6c35; border-radius: 2px; }
.squares .green { border-color: var(--tarnish); background: var(--tarnish); }
