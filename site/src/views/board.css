.board {
  container-type: inline-size;
  display: grid;
  grid-template-columns: 1fr auto 1fr;
  padding: 0.5rem 1rem 1rem;
  border: 0.6rem solid var(--wood);
  border-radius: 0.9rem;
  background:
    radial-gradient(ellipse 45% 30% at 22% 28%, rgb(255 255 255 / 0.06), transparent),
    radial-gradient(ellipse 40% 35% at 80% 75%, rgb(255 255 255 / 0.05), transparent),
    var(--slate);
  box-shadow: inset 0 0 2.5rem rgb(0 0 0 / 0.45), 0 0.3rem 0.8rem rgb(60 40 10 / 0.3);
  color: var(--chalk);
}

.rows {
  display: grid;
  align-content: space-evenly;
  gap: 0.75rem;
}

header {
  display: flex;
  flex-wrap: wrap;
  align-items: baseline;
  justify-content: center;
  gap: 0 0.7rem;
  margin-bottom: 0.8rem;
  font-family: var(--font-heading);
}

h3 {
  margin: 0;
  color: inherit;
  font-size: 1.2rem;
}

p {
  margin: 0;
  font-size: 0.95rem;
  font-style: italic;
}

.spare svg {
  display: inline;
  height: 1rem;
  margin-inline-start: 0.35rem;
  vertical-align: middle;
}

/* A card is 10em wide with a gap of 1em. They're as large as the board and the window allow. */
ul {
  display: flex;
  flex-wrap: wrap;
  justify-content: center;
  gap: 1em;
  margin: 0;
  padding: 0;
  font-size: min(100cqw / (var(--columns) * 11), max(13px, (100dvh - 14.5rem) / 34), 22px);
  list-style: none;
}

li {
  width: 10em;
  margin: 0;
}

@media (max-width: 44rem) {
  .board {
    padding-inline: 0.4rem;
    border-width: 0.3rem;
  }

  ul {
    gap: 0.8em 0.5em;
    font-size: min(100cqw / (min(var(--columns), 3) * 9.4), 16px);
  }

  li {
    width: 9em;
  }
}

@media (prefers-reduced-motion: no-preference) {
  .is-solved li {
    animation: cheer 0.5s calc(0.7s + var(--seat) * 60ms) 2;
  }
}

@keyframes cheer {
  40% { translate: 0 -1.2em; rotate: 2deg; }
}
