.figure { font-family: var(--font-ticket) }

/* After the first four columns, each is headed by a clerk's name. */
.card :global(th:nth-child(n + 5)) { min-width: 5.25rem; white-space: normal }

.cells { display: grid; grid-template-columns: 2.5rem minmax(0, 1fr) auto 1.125rem; gap: 0.6rem; align-items: center }
.labels { padding-bottom: 0.25rem; color: var(--muted-foreground); font-size: 0.85rem }

details { margin: 0; padding: 0; border: 0; border-top: 1px solid var(--border); border-radius: 0 }
summary { min-height: 2.75rem; margin: 0; padding: 0; font-weight: 400 }
summary::before, summary::after { content: none }
details[open] > summary > :global(svg) { rotate: 180deg }

/* A long name is cut short to keep to one line, until that's opened. */
summary strong { overflow: hidden; text-overflow: ellipsis; white-space: nowrap }
details[open] strong { white-space: normal }

/* The totals line up under the name and the average. */
dl { display: block; margin: 0; padding: 0 1.725rem 0.6rem 3.1rem }
dl > div { display: flex; justify-content: space-between; gap: 1rem }
dt { color: var(--muted-foreground); font-weight: 400 }
dd { flex: none; margin: 0 }
