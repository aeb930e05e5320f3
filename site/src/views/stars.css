.stars {
  display: inline-flex;
}

.star {
  width: 1.2em;
  height: 1.2em;
  fill: none;
  stroke: #9b8f7c;
  stroke-width: 1.5;
  stroke-linejoin: round;
}

.earned {
  fill: var(--gold);
  stroke: #a86f00;
}
