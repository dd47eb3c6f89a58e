/* Only the sizes scroll, so the way to close the book stays in view when it opens far down. */
.book { display: flex; flex-direction: column; width: min(50rem, 100vw - 1rem); max-width: none; padding: 1rem 1.25rem; background: var(--paper); color: var(--ink) }

header { display: grid; grid-template-columns: 1fr auto auto; align-items: center; gap: 0 1rem; margin: 0 }
h2 { margin: 0; font: italic 500 1.6rem / 1.2 var(--font-heading) }
.total { margin: 0; color: var(--ink-soft) }
.total b { color: var(--ink); font: 500 1.3rem var(--font-heading) }
.total :global(svg) { margin-right: 0.35rem }
.total :global(svg), .reached :global(svg) { color: #8a5d0c; fill: var(--brass) }
.how { margin: 0.5rem 0 0; color: var(--ink-soft) }

.sizes { --row-background: transparent; min-height: 6rem; margin-top: 0.5rem; border: 0; background: none }
.sizes :global(th) { background: var(--paper) }
.sizes :global(td) { padding-block: 0.2rem }
.pieces { font: 500 1.1rem var(--font-heading); white-space: nowrap; scroll-margin-top: 0.75rem }

.standing { display: flex; align-items: center; gap: 0 0.6rem }
.standing > :first-child { width: 11.5rem }
.absent, small { color: var(--ink-muted); white-space: nowrap }
.record { justify-content: space-between; background: var(--sand); font-weight: 400 }
.record:hover { background: var(--wet-sand) }
.reached { background: #d5eedd }
.reached:hover { background: #bde3ca }

.actions { display: grid; grid-template-columns: auto 4rem; align-items: center; gap: 0.4rem; padding-right: 0.25rem }
.actions button { border: 1px solid var(--rope); background: #fffdf7 }
.actions button:hover { background: var(--sand) }

@media (max-width: 40rem) {
  .book { padding-inline: 0.9rem }
  header { grid-template-columns: 1fr auto }
  .total { grid-area: 2 / 1 }

  /* This lets the last size rise clear of the notice that its record has just been set. */
  .sizes { padding-bottom: 9rem; border-top: 1px solid var(--rope); border-radius: 0 }
}
