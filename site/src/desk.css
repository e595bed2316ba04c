form { display: grid; gap: 0.5rem; max-width: none; }

textarea {
  field-sizing: fixed;
  width: 100%;
  height: 5.75rem;
  font-family: ui-monospace, monospace;
}

textarea::placeholder { font-family: var(--font-sans); }

.actions { display: flex; align-items: center; justify-content: space-between; gap: 1rem; }

p { margin: 0; font-size: 0.9rem; overflow-wrap: anywhere; }
#progress { color: var(--muted-foreground); }
