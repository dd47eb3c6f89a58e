.toolbar { display: flex; flex-wrap: wrap; align-items: center; gap: 0.5rem 0.15rem }
.toolbar > :global(button) { padding-inline: 0.5rem }
.group { display: flex; align-items: center; gap: 0.15rem }
.piece-count { min-width: 4.2rem; text-align: center; font-weight: 500 }

.mirror { align-self: stretch; display: flex; align-items: center; gap: 0.4rem; padding-inline: 0.5rem; font-weight: 500 }
.mirror input { margin: 0 }

@media (max-width: 34rem) {
  .toolbar { flex: 1; justify-content: space-between; gap: 0 }
  .toolbar :global(button:not(.icon)) { padding-inline: 0.3rem }
  .group { gap: 0 }
}

/* With its name beside it, the switch would need another row here. */
@media (max-width: 25rem) {
  .mirror { flex-direction: column; justify-content: center; gap: 0.1rem; font-size: 0.75rem; line-height: 1 }
}
