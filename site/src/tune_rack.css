/* Each row's handle stretches over its glass, so that the glass itself can be picked up. */
.rack :global(ul) { display: block; margin: 0; padding: 0 }

.rack :global(li) {
  position: relative;
  display: grid;
  place-items: center;
  width: var(--glass);
  height: var(--lane);
  min-height: 0;
  margin: 0;
  padding: 0;
  border: 0;
  background: none;
  box-shadow: none;
}

/* These dots are a grip, to show that the piece can be moved. */
.rack :global(li)::before {
  content: "";
  position: absolute;
  right: calc(100% + 6px);
  width: 10px;
  height: 15px;
  background: radial-gradient(var(--pool-muted) 1.1px, transparent 1.5px) 0 0 / 5px 5px;
}

.rack :global(li > button) {
  position: absolute;
  inset: 0 -4px 0 -22px;
  z-index: 1;
  width: auto;
  height: auto;
  min-height: 0;
  margin: 0;
  background: none;
  color: transparent;
  cursor: grab;
}

.rack :global(li:hover .glass), .rack :global(li:has([aria-pressed="true"]) .glass) { scale: 1.12 }
.rack :global(li:has([aria-pressed="true"]) .glass)::after { opacity: 1 }
