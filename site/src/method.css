.parts { display: grid; grid-template-columns: repeat(auto-fit, minmax(15rem, 1fr)); gap: 0.5rem 2rem; }

h3 { margin: 0 0 0.25rem; font-size: 1.1rem; }
p { margin: 0 0 0.6rem; color: var(--muted-foreground); font-size: 0.92rem; }

.dots { display: grid; grid-template-columns: repeat(25, 1fr); gap: 3px; margin-block: 0.6rem 0.4rem; }
.dots span { aspect-ratio: 1; border-radius: 50%; background: #66717d; }
.dots .accused { border-radius: 2px; background: var(--tarnish); }
