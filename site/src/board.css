.board {
  --lane: clamp(34px, calc(376px / var(--lanes)), 64px);
  --glass: min(calc(var(--lane) * 0.8), 38px);
  --heading: 2rem;
  display: flex;
  padding: 0.5rem 0 0.25rem 1rem;
  user-select: none;
}

/* A faint line runs along each lane, even where there are no columns yet. */
.stages {
  flex: 1;
  display: flex;
  overflow-x: auto;
  padding: 0 0.75rem 0.25rem 0;
  scrollbar-color: #ffffff38 transparent;
  background: repeating-linear-gradient(#ffffff12 0 1px, transparent 1px var(--lane)) no-repeat;
  background-position: 0 calc(var(--heading) + var(--lane) / 2);
  background-size: 100% calc(var(--lane) * (var(--lanes) - 0.5));
}

.stage {
  flex: 1 0;
  max-width: 190px;
  container-type: inline-size;
  border-radius: 12px;
  transition: background 0.3s;
}

.stage.first { flex-grow: 0 }
.first > header, .first .lanes { justify-content: end }

.stage.spare { flex-grow: 0.4 }
.spare .trails { mask: linear-gradient(to right, #000, transparent) }

.stage > header {
  display: grid;
  place-items: center;
  height: var(--heading);
  color: var(--pool-muted);
  font-size: 0.8rem;
}

.lanes {
  display: flex;
  height: calc(var(--lane) * var(--lanes));
}

.lane-names, .bar {
  display: flex;
  flex-direction: column-reverse;
  margin: 0;
  padding: 0;
  list-style: none;
}

.lane-names { align-self: start; width: 1.2rem; margin-top: var(--heading); color: var(--pool-muted); font-size: 0.75rem }
.lane-names > span, .bar > li { display: grid; align-items: center; height: var(--lane); margin: 0 }

.astray :global(.glass)::before { outline: 2px solid var(--coral); outline-offset: 2px }

.gates { position: relative; flex: 1 }

.trails { position: absolute; inset: 0; width: 100%; height: 100%; overflow: visible }

.trails path {
  fill: none;
  stroke: oklch(from var(--tint) max(l, 0.6) c h);
  stroke-width: 3px;
  stroke-linecap: round;
  vector-effect: non-scaling-stroke;
  opacity: 0.42;
}

.gate {
  --metal: var(--rope);
  position: absolute;
  width: 2px;
  translate: -50%;
  background: var(--metal);
  pointer-events: none;
}

.gate::before, .gate::after {
  content: "";
  position: absolute;
  left: 50%;
  width: 11px;
  height: 11px;
  border: 2px solid var(--metal);
  border-radius: 50%;
  background: var(--pool);
  translate: -50% -50%;
}

.gate::before { top: 0 }
.gate::after { top: 100% }
.gate.swapping { --metal: var(--brass) }
.gate.swapping::before, .gate.swapping::after { background: var(--metal) }
.gate.idle { --metal: #7e9498; background: repeating-linear-gradient(var(--metal) 0 3px, transparent 3px 7px) }
.gate.suggested { --metal: #fff3d6; box-shadow: 0 0 12px 2px var(--brass) }
.gate.lifted { opacity: 0.25 }
.gate.loose { --metal: #fff3d6; box-shadow: 0 0 10px var(--brass) }

/* These rules follow the song as it plays. */
.sounding { background: #ffffff0d }
.waiting .bar, .waiting .trails, .waiting :global(.staff > *), .arriving :global(.staff > *) { opacity: 0.16 }
.trails, .bar { transition: opacity 0.25s }
.sounding .gate.swapping, .arriving .gate.swapping { box-shadow: 0 0 9px 1px var(--brass) }

@media (prefers-reduced-motion: no-preference) {
  .stages { scroll-behavior: smooth }
  .arriving .bar { transition: none }

  .arriving .bar > li, .sounding:not(.first) .bar > li {
    animation: cross calc(var(--beat) * 1.8) linear, change-lane calc(var(--beat) * 1.8) cubic-bezier(0.7, 0, 0.3, 1);
  }
}

@keyframes cross { from { translate: -100cqw 0 } }
@keyframes change-lane { from { transform: translateY(calc(var(--drop) * var(--lane))) } }
