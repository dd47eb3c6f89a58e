.staff {
  display: block;
  width: 100%;
  height: 92px;
  margin-top: 0.6rem;
  overflow: visible;
  border-right: 1px solid #ffffff30;
  background: repeating-linear-gradient(#ffffff14 0 1px, transparent 1px 25%) 0 11px / 100% 56px no-repeat,
    linear-gradient(#ffffff14 0 0) 0 66px / 100% 1px no-repeat;
}

.slur { stroke: #bfe5df55; stroke-width: 1px }
.note { fill: var(--tint); stroke: oklch(from var(--tint) max(l, 0.62) c h); stroke-width: 1.5px }
.note.refrain { fill: var(--pool) }
.note { transition: r 0.5s }
.note.ringing { r: 7px; stroke: #fff; transition-duration: 0.05s }
.click { fill: var(--brass); font-size: 13px; text-anchor: middle }

.legend { display: flex; gap: 1rem; margin: 0; padding: 0; list-style: none }
.legend li { display: flex; align-items: center; gap: 0.35rem; margin: 0 }
.legend b { color: var(--brass); font-weight: 400 }
.dot { width: 9px; height: 9px; border: 1.5px solid #8fdcc8; border-radius: 50%; background: #8fdcc8 }
.dot.refrain { background: none }

/* The legend has to look like the board, which keeps its own colors. */
@media (forced-colors: active) {
  .legend { forced-color-adjust: none; padding-inline: 10px; border-radius: 6px; background: var(--pool) }
}
