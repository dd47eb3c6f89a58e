@import "stet/look";

@palette { color: #0f6b57; gray: warm }

:root {
  --font-heading: "Iowan Old Style", "Palatino Linotype", Palatino, Georgia, "Liberation Serif", serif;
  --radius: 10px;
  --page-width: 100rem;
  --margin: clamp(0.6rem, 2vw, 1.5rem);
  --sand: #efe4d0;
  --wet-sand: #e2d3b7;
  --paper: #fbf6ea;
  --ink: #17332f;
  --ink-soft: #3d524d;
  --ink-muted: #5d6a62;
  --pool: #0a2630;
  --pool-muted: #93b4b8;
  --rope: #a8916d;
  --brass: #f2c06b;
  --pale-brass: #fff3d6;
  --coral: #ff8f73;
  --pale-coral: #fff1ec;
  --rust: #8d3320;
}

/* An element with this class sets --pale, from 0 for deep green to 1 for white. */
.tinted {
  --tint: oklch(
    calc(0.46 + 0.52 * var(--pale))
    calc(0.105 + 0.15 * var(--pale) - 0.25 * var(--pale) * var(--pale))
    calc(152 + 42 * var(--pale))
  );
}

.page { min-height: 100dvh; background: var(--sand); color: var(--ink) }

main {
  display: grid;
  grid-template-columns: minmax(0, 1fr) 18rem;
  gap: 0.8rem 1.1rem;
  max-width: var(--page-width);
  margin: 0 auto;
  padding: 0.4rem var(--margin) 0;
}

.controls {
  grid-column: 1 / -1;
  display: flex;
  flex-wrap: wrap;
  justify-content: space-between;
  gap: 0.5rem 1.5rem;
}

@media not (forced-colors: active) {
  .controls button[aria-pressed="true"] { background: #0f6b5726; color: var(--primary) }
}

.pool {
  display: flex;
  flex-direction: column;
  justify-content: space-between;
  min-width: 0;
  border-radius: 20px;
  background: radial-gradient(90% 70% at 70% 0%, #15495a, transparent), var(--pool);
  color: #e6f4f1;
  box-shadow: 0 10px 30px -12px #3d2c1080;
}

.pool > footer {
  display: flex;
  flex-wrap: wrap;
  justify-content: space-between;
  gap: 0.25rem 1.5rem;
  padding: 0.25rem 1.25rem 0.8rem;
  color: var(--pool-muted);
  font-size: 0.82rem;
}

.save-warning {
  position: fixed;
  inset: auto 1rem 1rem;
  z-index: 10;
  display: flex;
  align-items: center;
  gap: 1rem;
  width: fit-content;
  margin-inline: auto;
  padding: 0.7rem 1rem;
  border: 1px solid var(--coral);
  border-radius: var(--radius);
  background: var(--pool);
  color: var(--pale-coral);
}

.save-warning button { flex: none; color: inherit; text-decoration: underline }

@media (max-width: 62rem) { main { grid-template-columns: minmax(0, 1fr) } }
