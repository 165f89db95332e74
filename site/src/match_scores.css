.figure { font-family: var(--font-ticket) }
