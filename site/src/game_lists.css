.current {
  display: grid;
  grid-template-columns: repeat(auto-fill, minmax(min(100%, 19rem), 1fr));
  gap: 1rem;
  padding: 0;
  list-style: none;
}

.current li { margin: 0 }

.current a {
  display: flex;
  height: 100%;
  border-radius: 0.5rem;
  background: var(--paper);
  color: var(--ink);
  text-decoration: none;
}

.current a:hover { box-shadow: 0 0.3rem 0.8rem -0.3rem #0007 }
.current .my-turn { background: var(--paper-gold) }

.code {
  padding: 0.6rem;
  border-right: 2px dotted #0004;
  font: 700 0.85rem var(--font-ticket);
  letter-spacing: 0.1em;
  text-align: center;
  writing-mode: vertical-rl;
}

.about { display: grid; gap: 0.15rem; padding: 0.8rem 1rem }
.about strong { font: 700 1.1rem var(--font-heading) }
.about small { color: inherit }
.row-link { font-family: var(--font-ticket) }
