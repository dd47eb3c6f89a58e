.choice { display: grid; padding-block: 0.2rem; text-align: start }
b { font-weight: 500 }
small { color: var(--muted-foreground) }
