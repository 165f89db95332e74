.menu-row {
  display: grid;
  grid-template-columns: 1fr 4.1rem 4.1rem;
  align-items: center;
  gap: 0.3rem;
  padding-block: 0.35rem;
  line-height: 1.3;
}

small { display: block; font-size: 0.75rem }
button { padding-inline: 0; background: var(--paper); color: var(--ink); font-size: 0.8rem }

button[aria-pressed=true] {
  background: none;
  color: var(--muted-foreground);
  text-decoration: line-through 2px var(--primary-text);
}
