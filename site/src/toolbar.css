.toolbar { display: flex; flex-wrap: wrap; align-items: center; gap: 0.5rem 1rem }
.group { display: flex; align-items: center; gap: 0.15rem }
.piece-count { min-width: 4.2rem; text-align: center; font-weight: 500 }

@media (max-width: 34rem) {
  .toolbar { flex: 1; justify-content: space-between; gap: 0 }
  .toolbar :global(button:not(.icon)) { padding-inline: 0.3rem }
  .group { gap: 0 }
}
