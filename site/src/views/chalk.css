.margin {
  container-type: inline-size;
  display: grid;
  place-items: center;
}

.notes {
  max-width: 15rem;
  padding-inline: 0.2rem 1.2rem;
  font: italic clamp(1rem, 8.5cqw, 1.3rem) / 1.35 var(--font-heading);
  rotate: -2deg;
}

p {
  margin-block: 1.2em;
}

p:first-child {
  color: var(--gold);
}

svg {
  width: min(75%, 11rem);
  fill: none;
  stroke: currentColor;
  stroke-width: 2.2;
  stroke-linecap: round;
  stroke-linejoin: round;
  opacity: 0.75;
  rotate: 5deg;
}

text {
  fill: currentColor;
  stroke: none;
  font: italic 20px var(--font-heading);
  text-anchor: middle;
}

@container (max-width: 9rem) {
  .notes,
  svg {
    display: none;
  }
}

@media (prefers-reduced-motion: no-preference) {
  .bubble {
    animation: drift 2.6s calc(var(--turn) * -0.9s) ease-in-out infinite alternate;
  }
}

@keyframes drift {
  to { translate: 0 -7px; }
}
