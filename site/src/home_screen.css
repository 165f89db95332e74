h1 { font-size: 2.25rem }

.ways-in { display: grid; grid-template-columns: repeat(auto-fit, minmax(16rem, 1fr)); gap: 1rem }
.card { display: grid; grid-template-rows: auto 1fr auto; gap: 0.75rem; margin: 0 }
.card h2 { display: flex; align-items: center; gap: 0.5rem }
.card h2 :global(svg) { width: 1.5rem; height: 1.5rem; color: var(--primary-text) }

form { display: grid; grid-template-columns: 1fr auto; align-items: start; gap: 0.5rem }
input { width: 100%; font-family: var(--font-ticket); letter-spacing: 0.1em; text-transform: uppercase }
