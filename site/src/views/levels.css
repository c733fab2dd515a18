b { color: var(--ink); font-weight: 500 }
