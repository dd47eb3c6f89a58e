.verdict {
  --tone: #a8402a;
  display: flex;
  flex-direction: column;
  gap: 0.75rem;
  padding: 1.1rem 1.2rem;
  border-radius: 20px;
  background: var(--paper);
  box-shadow: 0 10px 30px -16px #3d2c1080;
  outline: none;
  transition: background 0.6s;
}

.sorts-everything { --tone: #0c6450; background: #eefaf1 }

.eyebrow { margin: 0 0 -0.55rem; color: var(--ink-muted); font-size: 0.72rem; letter-spacing: 0.08em; text-transform: uppercase }

h2 {
  display: flex;
  align-items: center;
  gap: 0.45rem;
  margin: 0 0 0.25rem;
  color: var(--tone);
  font: 500 1.45rem / 1.2 var(--font-heading);
  letter-spacing: -0.01em;
}

.finding p { margin: 0 }

figure { margin: 0 }

/* A grain is never wider than 1.5rem, however few there are. */
figure svg { display: block; width: min(100%, var(--across) * 1.5rem); height: auto; overflow: visible }

figcaption { margin-top: 0.35rem; color: var(--ink-muted); font-size: 0.78rem }
.sorted { fill: #a9d3bf; transition: fill 0.6s }
.sorts-everything .sorted { fill: #3fae8b }
.defeats { stroke: #c8492e; stroke-width: 0.8; stroke-linecap: square }

.chosen { fill: none; stroke: var(--ink); stroke-width: 2px; vector-effect: non-scaling-stroke }
.verdict:not(.sorts-everything) figure svg { cursor: pointer }

.remedies { display: grid; gap: 0.45rem }
.remarks { display: grid; gap: 0.3rem }
.remark { margin: 0; color: var(--tone); font: italic 1rem / 1.25 var(--font-heading) }
.idle-note, .caveat { margin: 0; color: var(--ink-muted); font-size: 0.82rem }

.remedies > :not(.defeat) { background: var(--sand) }
.remedies > :not(.defeat):hover { background: var(--wet-sand) }
.defeat { border-color: transparent; background: var(--tone); color: #fff }
.defeat:hover { background: var(--rust) }

.tally { display: grid; grid-template-columns: auto auto; justify-content: start; gap: 0 1.1rem; margin: 0 }
.tally div { display: flex; align-items: baseline; justify-content: space-between; gap: 0.4rem }
.tally dt { color: var(--ink-muted); font-size: 0.82rem; font-weight: 400 }
.tally dd { margin: 0; font: 500 1.3rem var(--font-heading) }

/* Like the board, the grains keep the ground that they and their ring show against. */
@media (forced-colors: active) {
  figure svg { forced-color-adjust: none; background: var(--paper); box-shadow: 0 0 0 5px var(--paper) }
}

@media (min-width: 62.01rem) and (max-height: 51rem) {
  .verdict { gap: 0.6rem }
  figure svg { max-width: 12rem }
}

/* Below the board, the grains go beside the words. */
@media (max-width: 62rem) {
  .verdict { display: grid; grid-template-columns: minmax(0, 1fr) min(36%, 14rem); column-gap: 1rem }
  .verdict > * { grid-column: 1 }
  .verdict > figure { grid-area: 1 / 2 / span 4 }
}

@media (max-width: 34rem) {
  .verdict > figure { grid-row: 1 / span 2 }
  .verdict > :not(figure, .eyebrow, .finding) { grid-column: 1 / -1 }
}
