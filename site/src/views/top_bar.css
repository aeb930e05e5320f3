.bar {
  display: flex;
  flex-wrap: wrap;
  align-items: center;
  gap: 0.3rem 1.2rem;
  width: 100%;
  max-width: 100rem;
  margin-inline: auto;
  padding: 0.6rem 1rem;
}

h1 {
  margin: 0;
  font: clamp(1rem, 5.6vw, 1.4rem) var(--font-sans);
}

h2 {
  flex: 1;
  margin: 0;
  font: italic 1.15rem var(--font-heading);
  /* A home-made class's title is shown as it was typed. */
  min-width: min(12rem, 100%);
  overflow-wrap: anywhere;
  white-space: pre-wrap;
}

.tools {
  display: flex;
  gap: 0.15rem;
}

button {
  padding-inline: 0.6rem;
  color: var(--ink);
  font-size: 0.9rem;
}

button:hover {
  background: rgb(255 255 255 / 0.45);
}

button[aria-pressed="true"] {
  background: var(--slate);
  color: var(--chalk);
}

@media (max-width: 44rem) {
  .bar {
    justify-content: space-between;
    gap: 0.1rem 0.6rem;
    padding: 0.3rem 0.5rem 0.2rem;
  }

  h1 {
    font-size: 0.75rem;
  }

  h2 {
    flex: 0 1 auto;
    min-width: 0;
    font-size: 1rem;
  }

  .tools {
    flex: 0 0 100%;
    justify-content: center;
    gap: 0;
  }

  button {
    flex: 0 1 4.2rem;
    flex-direction: column;
    gap: 0;
    height: auto;
    padding: 0.3rem 0.15rem;
    font-size: 0.68rem;
  }
}

/* On a phone that's turned sideways it's one row, and the class's title stands for the game's. */
@media (min-width: 34rem) and (max-width: 60rem) and (max-height: 32rem) {
  .bar {
    flex-wrap: nowrap;
    gap: 0.5rem;
    padding: 0.1rem 0.6rem;
  }

  h1 {
    position: absolute;
    clip-path: inset(50%);
  }

  h2 {
    min-width: 0;
    font-size: 1rem;
  }

  .tools {
    flex: none;
  }

  button {
    flex: none;
    height: auto;
    min-height: 2rem;
    padding: 0 0.35rem;
    font-size: 0.75rem;
  }
}
