.gates { position: relative; flex: 1 }

.trails { position: absolute; inset: 0; width: 100%; height: 100%; overflow: visible }

.trails path {
  fill: none;
  stroke: oklch(from var(--tint) max(l, 0.6) c h);
  stroke-width: 3px;
  stroke-linecap: round;
  vector-effect: non-scaling-stroke;
  opacity: 0.42;
}

.gate {
  --metal: var(--rope);
  position: absolute;
  width: 2px;
  translate: -50%;
  background: var(--metal);
  pointer-events: none;
}

.gate::before, .gate::after {
  content: "";
  position: absolute;
  left: 50%;
  width: 11px;
  height: 11px;
  border: 2px solid var(--metal);
  border-radius: 50%;
  background: var(--pool);
  translate: -50% -50%;
}

.gate::before { top: 0 }
.gate::after { top: 100% }
.gate.swapping { --metal: var(--brass) }
.gate.swapping::before, .gate.swapping::after { background: var(--metal) }

.gate.idle {
  --metal: #7e9498;
  background: repeating-linear-gradient(var(--metal) 0 3px, transparent 3px 7px);
}

.gate.suggested { --metal: var(--pale-brass); box-shadow: 0 0 12px 2px var(--brass) }
.gate.lifted { opacity: 0.25 }
.gate.loose { --metal: var(--pale-brass); box-shadow: 0 0 10px var(--brass) }
