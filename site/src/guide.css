.guide {
  grid-column: 1 / -1;
  display: grid;
  grid-template-columns: repeat(auto-fit, minmax(14rem, 1fr));
  gap: 1.25rem 2rem;
  padding: 1.5rem 0.5rem 2.5rem;
}

h2 { margin: 0 0 0.35rem; font: italic 500 1.3rem var(--font-heading) }
p { margin: 0; color: var(--ink-soft); line-height: 1.55 }
.keys :global(dl) { margin: 0 0 0.4rem }
.keys :global(dl > div) { padding-block: 0.1rem; border: 0 }

@media (hover: none) { .keys { display: none } }
