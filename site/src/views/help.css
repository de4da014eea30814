h2 { outline: none }
ol { display: grid; gap: 0.5rem; margin: 0.75rem 0; padding-left: 1.2rem }
strong { color: var(--gold) }
