.bar {
  display: flex;
  flex-wrap: wrap;
  align-items: center;
  gap: 0.3rem 1.2rem;
  width: 100%;
  max-width: 100rem;
  margin-inline: auto;
  padding: 0.6rem 1rem;
}

h1 {
  margin: 0;
  font: clamp(1rem, 5.6vw, 1.4rem) var(--font-sans);
}

h2 {
  flex: 1;
  margin: 0;
  font: italic 1.15rem var(--font-heading);
  /* A home-made class's title is shown as it was typed. */
  min-width: min(12rem, 100%);
  overflow-wrap: anywhere;
  white-space: pre-wrap;
}

.tools {
  display: flex;
  gap: 0.15rem;
}

button {
  padding-inline: 0.6rem;
  color: var(--ink);
  font-size: 0.9rem;
}

button:hover {
  background: rgb(255 255 255 / 0.45);
}

button[aria-pressed="true"] {
  background: var(--slate);
  color: var(--chalk);
}

@media (max-width: 44rem) {
  .bar {
    justify-content: center;
    gap: 0.3rem;
    padding-inline: 0.5rem;
  }

  h1,
  h2 {
    flex: 0 0 100%;
    text-align: center;
  }

  button {
    flex-direction: column;
    gap: 0;
    height: auto;
    padding-block: 0.3rem;
    font-size: 0.72rem;
  }
}
