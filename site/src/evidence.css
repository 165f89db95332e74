.evidence { padding: 0; list-style: none; font-size: 0.85rem }
li { display: grid; grid-template-columns: 4rem 1fr 2rem; align-items: center; gap: 0.5rem; min-height: 1.6rem }
.bar { height: 0.7rem; border-radius: 0.15rem; background: var(--primary) }
b { font-family: var(--font-ticket); text-align: end }
