.flight {
  position: fixed;
  inset: 0;
  z-index: 1;
  width: 100%;
  height: 100%;
  pointer-events: none;
}

.bolt {
  fill: none;
  stroke: white;
  stroke-width: 4;
  stroke-linejoin: round;
  filter: drop-shadow(0 0 4px var(--spark)) drop-shadow(0 0 10px var(--spark));
  animation: strike 700ms ease-in both;
}

.traveller {
  filter: drop-shadow(0 0 3px white) drop-shadow(0 0 10px var(--spark));
  animation: travel 700ms both;
}

@keyframes strike {
  from { opacity: 1; stroke-width: 8; }
  to { opacity: 0; stroke-width: 1; }
}

@keyframes travel {
  from { translate: var(--from); animation-timing-function: ease-in; }
  50% { translate: var(--midway); scale: 1.15; animation-timing-function: ease-out; }
  to { translate: var(--to); }
}

@media (prefers-reduced-motion: reduce) {
  .flight {
    display: none;
  }
}
