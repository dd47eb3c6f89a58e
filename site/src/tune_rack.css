/* Each row's handle lies unseen over its glass, so that the glass itself is what gets picked up. */
.rack :global(ul) { display: block; margin: 0; padding: 0 }

.rack :global(li) {
  position: relative;
  display: grid;
  place-items: center;
  width: var(--glass);
  height: var(--lane);
  min-height: 0;
  margin: 0;
  padding: 0;
  border: 0;
  background: none;
  box-shadow: none;
}

.rack :global(li > button) {
  position: absolute;
  inset: 0 -4px;
  z-index: 1;
  width: auto;
  height: auto;
  min-height: 0;
  margin: 0;
  background: none;
  color: transparent;
  cursor: grab;
}

.rack :global(li:hover .glass), .rack :global([aria-pressed="true"] ~ * .glass) { scale: 1.12 }
