ol { display: grid; gap: 0.5rem; padding-left: 1.3rem }

b { color: var(--primary-text) }
