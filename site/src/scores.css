.points { min-width: 1.5rem; font: 700 1.5rem var(--font-ticket); text-align: end }
