.hint { flex: 1 1 20rem; margin: 0 }
.hint.refused { color: var(--coral) }
