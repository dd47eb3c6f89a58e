.board {
  --least-lane: 34px;
  --lane: clamp(var(--least-lane), calc(376px / var(--lanes)), 64px);
  --glass: min(calc(var(--lane) * 0.8), 38px);
  --heading: 2rem;
  display: flex;
  padding: 0.5rem 0 0.25rem 1rem;
  user-select: none;
}

/* On a laptop's screen, this leaves room for twelve lanes, a scroll bar and the hint. */
@media (min-width: 62.01rem) and (max-height: 51rem) { .board { --least-lane: 30px } }

/* A faint line runs along each lane, even where there are no columns yet. */
.stages {
  position: relative;
  flex: 1;
  display: flex;
  overflow-x: auto;
  padding: 0 0.75rem 0.25rem 0;
  scrollbar-color: #ffffff38 transparent;
  background: repeating-linear-gradient(#ffffff12 0 1px, transparent 1px var(--lane)) no-repeat;
  background-position: 0 calc(var(--heading) + var(--lane) / 2);
  background-size: 100% calc(var(--lane) * (var(--lanes) - 0.5));
}

/* The marks rest at the two ends of a strip as long as the board, where they're clipped away. If an
   end is out of view, its mark sticks to the edge of the view instead, and so shows. */
.edges {
  position: absolute;
  inset-block: 0;
  z-index: 2;
  display: flex;
  justify-content: space-between;
  width: calc(var(--least-width) + 0.75rem);
  clip-path: inset(0 24px);
  pointer-events: none;
}

.more { position: sticky; width: 24px; color: var(--brass) }
.more.before { left: 0; background: linear-gradient(to right, var(--pool), transparent) }
.more.after { right: -0.75rem; background: linear-gradient(to left, var(--pool), transparent) }

.more :global(svg) {
  width: 24px;
  height: var(--heading);
  background: radial-gradient(closest-side, var(--pool) 70%, transparent);
}

.stage {
  flex: 1 0;
  max-width: 190px;
  container-type: inline-size;
  border-radius: 12px;
  transition: background 0.3s;
}

.stage.first { flex-grow: 0 }
.first > header, .first .lanes { justify-content: end }

.stage.spare { flex-grow: 0.4 }
.spare :global(.trails) { mask: linear-gradient(to right, #000, transparent) }

.stage > header {
  display: grid;
  place-items: center;
  height: var(--heading);
  color: var(--pool-muted);
  font-size: 0.8rem;
}

.lanes {
  display: flex;
  height: calc(var(--lane) * var(--lanes));
}

.lane-names {
  align-self: start;
  display: flex;
  flex-direction: column-reverse;
  width: 1.2rem;
  margin-top: var(--heading);
  color: var(--pool-muted);
  font-size: 0.75rem;
}

.lane-names > span { line-height: var(--lane) }

/* These rules follow the song as it plays. */
.sounding { background: #ffffff0d }
.stage :global(:is(.trails, .bar)) { transition: opacity 0.25s }
.waiting :global(:is(.trails, .bar)) { opacity: 0.16 }
:is(.waiting, .arriving) :global(.staff > *) { opacity: 0.16 }
:is(.sounding, .arriving) :global(.gate.swapping) { box-shadow: 0 0 9px 1px var(--brass) }

@media (prefers-reduced-motion: no-preference) {
  .stages { scroll-behavior: smooth }
  .arriving :global(.bar) { transition: none }

  /* Each piece slides over from the bar before. Its --drop is how many lanes lower it was there. */
  :is(.arriving, .sounding):not(.first) :global(.bar > li) {
    animation:
      cross calc(var(--beat) * 1.8) linear,
      change-lane calc(var(--beat) * 1.8) cubic-bezier(0.7, 0, 0.3, 1);
  }
}

@keyframes cross { from { translate: -100cqw 0 } }
@keyframes change-lane { from { transform: translateY(calc(var(--drop) * var(--lane))) } }

/* The board is a picture whose shades have meaning, so in high contrast it keeps them, and the
   dark water that they show against. Its menus follow the system, as all others do. */
@media (forced-colors: active) {
  .board { forced-color-adjust: none; border-radius: 12px; background: var(--pool) }
  .board :global([role="menu"]) { forced-color-adjust: auto }
}
