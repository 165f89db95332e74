.entry { display: grid; grid-template-columns: minmax(0, 1fr) auto; align-items: start; gap: 0.5rem }
.entry input, .entry button { height: 3rem }
.entry input { width: 100%; font: 700 1.25rem var(--font-ticket) }
.entry input::placeholder { font-weight: 400 }

.readings { display: grid; grid-template-columns: repeat(auto-fit, minmax(5rem, 1fr)); gap: 0.4rem }
.readings div { padding: 0.3rem; border-radius: 0.4rem; background: var(--muted); text-align: center }
.readings dt { color: var(--muted-foreground); font-size: 0.75rem }
.readings dd { margin: 0; font: 700 1.1rem var(--font-ticket) }
