.bar {
  display: flex;
  flex-wrap: wrap;
  align-items: center;
  gap: 0.3rem 1.2rem;
  width: 100%;
  max-width: 100rem;
  margin-inline: auto;
  padding: 0.6rem 1rem;
}

h1 {
  margin: 0;
  font: clamp(1rem, 5.6vw, 1.4rem) var(--font-sans);
}

h2 {
  flex: 1;
  margin: 0;
  font: italic 1.15rem var(--font-heading);
  white-space: nowrap;
}

nav {
  display: flex;
  gap: 0.3rem;
}

@media (max-width: 44rem) {
  .bar {
    justify-content: center;
    gap: 0.3rem;
    padding-inline: 0.5rem;
  }

  h1 {
    width: 100%;
    text-align: center;
  }

  h2 {
    font-size: 1rem;
  }
}
