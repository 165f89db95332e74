.picker { --column-width: 14rem; --gap: 1rem }
.rule-steps { padding-inline-start: 1.5em; font: 700 1.1rem / 1.6 var(--font-heading) }
.rule-steps .muted { font-weight: 400 }
