.lenses { display: flex; flex-wrap: wrap; align-items: center; gap: 0.35rem; font-size: 0.85rem }
.lenses button { border-radius: 1rem }
.lenses [aria-pressed=true] { background: var(--foreground); color: var(--background) }

.round { display: grid; gap: 0.4rem }

.round h3 {
  color: var(--muted-foreground);
  font: 700 0.75rem var(--font-ticket);
  letter-spacing: 0.1em;
  text-transform: uppercase;
}
