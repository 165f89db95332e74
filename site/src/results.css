.guessed { font-size: 0.85rem }
.figure { font-family: var(--font-ticket) }
.total { font-size: 1.25rem }
