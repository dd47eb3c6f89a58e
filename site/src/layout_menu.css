.choice { display: grid; padding-block: 0.2rem; text-align: start }
b { font-weight: 500 }
small { color: var(--muted-foreground) }
.saved { display: grid; grid-template-columns: 1fr auto }
.saved :global(.delete) { justify-content: center; min-width: 2.75rem }
