.answer { border-color: var(--primary) }
.guessed { font-size: 0.85rem }
.figure { font-family: var(--font-ticket) }
.total { font-size: 1.25rem }

/* The answer comes first on a phone, and goes to the side on a wide screen. */
@media (min-width: 56rem) {
  .desk { grid-template-rows: auto 1fr }
  .record { grid-area: 1 / 1 / span 2 }
}
