.glass {
  position: relative;
  isolation: isolate;
  display: grid;
  place-items: center;
  flex: none;
  width: var(--glass);
  height: calc(var(--glass) * 0.9);
  color: #06332b;
  font: 600 calc(var(--glass) * 0.38) / 1 var(--font-sans);
}

.deep { color: #f0fff8 }

/* The shard is a layer of its own, so that it can lie askew while its number stays upright. */
.glass::before {
  content: "";
  position: absolute;
  inset: 0;
  z-index: -1;
  border-radius: var(--shape);
  rotate: var(--tilt);
  background:
    radial-gradient(60% 45% at 32% 22%, #ffffff55, transparent),
    radial-gradient(70% 60% at 75% 95%, #d8fff02e, transparent),
    var(--tint);
  box-shadow:
    inset 0 0 0 1px #ffffff38,
    inset 0 -3px 6px #00281e38,
    0 2px 5px #0007,
    0 0 12px color-mix(in oklch, var(--tint) 30%, transparent);
}

.shape-0 { --shape: 62% 38% 30% 52% / 70% 62% 34% 30%; --tilt: 8deg }
.shape-1 { --shape: 28% 66% 36% 44% / 34% 58% 38% 60%; --tilt: -9deg }
.shape-2 { --shape: 52% 48% 26% 30% / 78% 74% 26% 24%; --tilt: 14deg }
.shape-3 { --shape: 36% 26% 58% 30% / 44% 28% 64% 36%; --tilt: -5deg }
.shape-4 { --shape: 68% 30% 48% 26% / 56% 36% 62% 32%; --tilt: 4deg }
.shape-5 { --shape: 26% 34% 54% 46% / 26% 32% 68% 72%; --tilt: -15deg }

.glass { transition: scale 0.6s ease-out }

.glass::after {
  content: "";
  position: absolute;
  inset: 0;
  border-radius: var(--shape);
  rotate: var(--tilt);
  box-shadow: 0 0 0 2px #fff, 0 0 22px 8px oklch(from var(--tint) max(l, 0.75) c h);
  opacity: 0;
  transition: opacity 0.7s ease-out;
  pointer-events: none;
}

.ringing { scale: 1.22; transition-duration: 0.05s }
.ringing::after { opacity: 1; transition-duration: 0.05s }

@media (prefers-reduced-motion: reduce) { .ringing { scale: none } }
