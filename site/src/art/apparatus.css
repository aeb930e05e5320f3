.apparatus {
  display: block;
  width: 100%;
}

.arc {
  fill: none;
  stroke: #13b5d1;
  stroke-width: 2.5;
  stroke-linejoin: round;
}

@media (prefers-reduced-motion: no-preference) {
  .arc {
    animation: crackle 0.6s ease-in-out infinite alternate;
  }

  .bobbing {
    animation: bob 1.1s ease-in-out infinite alternate;
  }
}

@keyframes crackle {
  to { opacity: 0.35; }
}

@keyframes bob {
  to { translate: 0 -6px; }
}
