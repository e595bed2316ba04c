form { display: grid; grid-template-columns: minmax(0, 1fr) auto; gap: 0.5rem; max-width: none; }
form > p, .actions { grid-column: 1 / -1; }

textarea {
  field-sizing: fixed;
  width: 100%;
  height: 5.75rem;
  font-family: ui-monospace, monospace;
}

textarea::placeholder { font-family: var(--font-sans); }

.fields { display: grid; align-content: space-evenly; gap: 0.25rem 1rem; }
.fields label { display: flex; align-items: center; justify-content: end; gap: 0.4rem; }
.fields input { flex: none; width: 5.5rem; padding-inline: 0.5rem; font-family: ui-monospace, monospace; }

.actions { display: flex; align-items: center; justify-content: space-between; gap: 1rem; }

p { margin: 0; font-size: 0.9rem; overflow-wrap: anywhere; }
#count { color: var(--muted-foreground); }

@media (max-width: 30rem) {
  form { grid-template-columns: minmax(0, 1fr); }
  .fields { display: flex; flex-wrap: wrap; }
}
