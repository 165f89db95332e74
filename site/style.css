@import "stet/look";

/* The look is a waiting room's: a red ticket dispenser, paper tickets and an amber call board. */
@palette { color: #b8321f; gray: warm }

:root {
  --font-size: 16px;
  --font-heading: "Iowan Old Style", "Palatino Linotype", Georgia, "DejaVu Serif", serif;
  --font-ticket: ui-monospace, "SF Mono", Menlo, Consolas, "DejaVu Sans Mono", monospace;
  --wall: light-dark(#faf5ea, #100d0b);
  --paper: #fbdcd3;
  --paper-gold: #ffd666;
  --paper-plain: #e9e3d7;
  --ink: #33211b;
  --board: #17110e;
  --amber: #ffb733;
}

/* A name can turn up in any text, and may be wider than a phone with no space in it. */
body { background: var(--wall); overflow-wrap: anywhere }
main.flow { max-width: 76rem }
main.flow > section:not(.card) { border-top: 0; padding-top: 0 }
.brand { font-family: var(--font-heading); font-size: clamp(0.85rem, 4vw, 1.1rem) }
.own-name { max-width: 30vw; line-height: 1.1; white-space: normal }

/* This is less than a data table's own minimum, so that the final scores fit beside the rule. */
@media (width > 48rem) { table .wrap { min-width: 6.5rem } }

.sign-in { width: 100%; max-width: 24rem; margin-inline: auto }
.signed-out { visibility: hidden }
.sign-in-again { width: 26rem; border: 0; background: none; box-shadow: none }
.sign-in-again[open] { display: grid; gap: 1rem }
.sign-in-again > .row { order: -1 }
.sign-in-again::backdrop { background: var(--background) }
fieldset[name=code] { display: contents }
.account-form { max-width: 26rem }

/* A game's screens have the work on one side and the players on the other. */
.desk { display: grid; grid-template-columns: minmax(0, 1fr); gap: 1.25rem; align-items: start }
@media (min-width: 56rem) { .desk { grid-template-columns: minmax(0, 1fr) 21rem } }

/* Here the players come first on a phone, so that a clerk has seen the line before they reach Start. */
@media (min-width: 56rem) {
  .desk.side-first { grid-template-rows: auto 1fr }
  .desk.side-first > .work { grid-area: 1 / 1 / span 2 }
}

.people > li { flex-wrap: nowrap; align-items: center; gap: 0.6rem }
.people .ghost { color: var(--muted-foreground) }
.people .name { flex: 1; min-width: 0 }
