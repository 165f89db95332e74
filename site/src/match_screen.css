/* The table has a column for each game, so it needs a wider window before the turns go beside it. */
@media (width < 72rem) {
  .desk.side-first { grid-template: none / minmax(0, 1fr) }
  .desk.side-first > .work { grid-area: auto }
}
