.board {
  display: grid;
  gap: 0.5rem;
  justify-items: center;
  padding: 1rem;
  border: 6px solid #40342d;
  border-radius: 1rem;
  background: radial-gradient(#ffffff0f 1px, transparent 1.5px) 0 0 / 6px 6px, var(--board);
  box-shadow: inset 0 0 2rem #000, 0 0.5rem 1rem -0.5rem #0007;
  color: #f1e4d3;
  text-align: center;
}

.board > :global(*) { margin: 0 }
.board :global(h1) { font-size: 1.25rem }
.board :global(.row) { justify-content: center }

/* These buttons' labels can have a name in them. */
.board :global(:is(button, .button)) { max-width: 100%; padding-block: 0.2rem; white-space: normal }

.caption, .display { margin-inline: auto; font-family: var(--font-ticket); font-weight: 700 }
.caption { color: #ff8a70; font-size: 0.85rem; letter-spacing: 0.25em; text-transform: uppercase }

.display {
  color: var(--amber);
  font-size: clamp(1.5rem, 6.5vw, 2.75rem);
  line-height: 1.25;
  text-shadow: 0 0 0.5em #ff980099;
}
