figure {
  width: min(100%, 75dvh);
  margin: 0.3rem auto;
  padding: 0.6rem;
  background: white;
  box-shadow: 0 2px 10px rgb(60 40 10 / 0.35);
  rotate: -1.2deg;
}

figure > :global(.class-photo) {
  display: block;
  width: 100%;
}

figcaption {
  display: flex;
  flex-wrap: wrap;
  justify-content: center;
  gap: 0.2rem 1.2rem;
  margin-top: 0.5rem;
  color: var(--ink);
  font-size: 1rem;
}

.marks {
  display: grid;
  justify-content: center;
  gap: 0.2rem;
  margin: 0;
  padding: 0;
}

li {
  display: flex;
  align-items: center;
  gap: 0.5rem;
  margin: 0;
}

li > :global(.star) {
  flex: none;
  font-size: 1.5rem;
}

footer {
  display: flex;
  justify-content: center;
  gap: 0.6rem;
}

@media (prefers-reduced-motion: no-preference) {
  li > :global(.earned) {
    animation: award 0.45s var(--delay, 0.2s) backwards;
  }

  li:nth-child(2) { --delay: 0.45s; }
  li:nth-child(3) { --delay: 0.7s; }
}

@keyframes award {
  from { scale: 0; rotate: -120deg; }
  70% { scale: 1.35; }
}
