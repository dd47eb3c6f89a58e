.heading { gap: 0.15rem; margin-right: var(--glass); color: inherit; font-weight: 400 }
.heading :global(svg) { width: 0.8rem; opacity: 0.7 }
