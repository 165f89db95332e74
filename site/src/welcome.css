.welcome {
  display: grid;
  gap: 2rem 4rem;
  align-content: center;
  max-width: 62rem;
  min-height: 100dvh;
  margin-inline: auto;
  padding: 1.5rem 1rem;
}

@media (min-width: 52rem) {
  .welcome { grid-template-columns: 1fr 24rem }
  .form { grid-row: span 2; align-self: center }
}

.steps {
  display: grid;
  grid-template-columns: repeat(auto-fit, minmax(min(100%, 16rem), 1fr));
  gap: 1.25rem;
  padding: 0;
  list-style: none;
  counter-reset: step;
}

.steps li { position: relative; padding-inline-start: 2.5rem; color: var(--muted-foreground) }
.steps strong { display: block; color: var(--foreground) }

.steps li::before {
  content: counter(step);
  counter-increment: step;
  position: absolute;
  inset-inline-start: 0;
  width: 1.75rem;
  border-radius: 0.25rem;
  background: var(--paper);
  color: var(--ink);
  font: 700 1rem / 1.75rem var(--font-ticket);
  text-align: center;
}
