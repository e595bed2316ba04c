.flagged { color: var(--tarnish); font-weight: 700; }

section :global(td), section :global(th) { height: auto; padding: 0.25rem 0.4rem; font-size: 0.9rem; }

/* On a phone, a Size tray's name wraps to leave room for its counts. */
@media (max-width: 30rem) {
  section :global(td), section :global(th) { padding-inline: 0.15rem; font-size: 0.8rem; white-space: normal; }
}
