.pegs {
  position: absolute;
  inset: 0;
  display: flex;
  flex-direction: column-reverse;
  border-radius: 12px;
  transition: background 0.15s;
}

.pegs:hover, .choosing { background: #ffffff0a }

.peg {
  display: grid;
  place-items: center;
  flex: 1;
  min-height: 0;
  padding: 0;
  border-radius: 10px;
  background: none;
  cursor: pointer;
  outline-offset: -2px;
}

.peg:not(.taken)::before {
  content: "";
  width: 7px;
  height: 7px;
  border-radius: 50%;
  background: #8fb3b8;
  box-shadow: 0 0 0 3px #0a2630b0;
  transition: scale 0.15s, background 0.15s;
}

.peg:hover::before, .choosing .peg::before { scale: 1.5; background: var(--brass) }

.peg[aria-pressed="true"]::before {
  scale: 2;
  box-shadow: 0 0 0 2px #f2c06b55, 0 0 8px var(--brass);
}

@media (hover: hover) {
  .pegs:not(.choosing) .taken:hover { background: #ff8f7324 }
  .choosing .taken { cursor: not-allowed }
}

/* In high contrast every button gets a border, and a grid of them would hide the gates. */
@media (forced-colors: active) { .peg { border: 0 } }
