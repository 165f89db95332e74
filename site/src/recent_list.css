section { padding: 0; border: 0 }
h3 { margin: 0 0 0.25rem; font-size: 1rem }
ol { margin: 0; padding: 0; font-size: 0.9rem; list-style: none }
li { display: flex; flex-wrap: wrap; column-gap: 1rem; margin: 0; padding-block: 0.3rem }
li + li { border-top: 1px solid var(--border) }
a { width: 11rem }
span { flex: 1 1 20rem }
