.flagged { color: var(--tarnish); font-weight: 700; }

section :global(td), section :global(th) { height: auto; padding: 0.25rem 0.4rem; font-size: 0.9rem; }
