.board {
  container-type: inline-size;
  display: grid;
  grid-template-columns: 1fr auto 1fr;
  padding: 0.5rem 1rem 1rem;
  border: 0.6rem solid var(--wood);
  border-radius: 0.9rem;
  background:
    radial-gradient(ellipse 45% 30% at 22% 28%, rgb(255 255 255 / 0.06), transparent),
    radial-gradient(ellipse 40% 35% at 80% 75%, rgb(255 255 255 / 0.05), transparent),
    var(--slate);
  box-shadow: inset 0 0 2.5rem rgb(0 0 0 / 0.45), 0 0.3rem 0.8rem rgb(60 40 10 / 0.3);
  color: var(--chalk);
}

.rows {
  display: grid;
  align-content: space-evenly;
  gap: 0.75rem;
}

header {
  display: flex;
  flex-wrap: wrap;
  align-items: baseline;
  justify-content: center;
  gap: 0 0.7rem;
  margin-bottom: 0.8rem;
  font-family: var(--font-heading);
}

h3 {
  margin: 0;
  color: inherit;
  font-size: 1.2rem;
}

p {
  margin: 0;
  font-size: 0.95rem;
  font-style: italic;
}

.spare svg {
  display: inline;
  height: 1rem;
  margin-inline-start: 0.35rem;
  vertical-align: middle;
}

/* A card is 10em wide with a gap of 1em. They're as large as the board and the window allow. */
ul {
  display: flex;
  flex-wrap: wrap;
  justify-content: center;
  gap: 1em;
  margin: 0;
  padding: 0;
  font-size: min(100cqw / (var(--columns) * 11), max(13px, (100dvh - 14.5rem) / 34), 22px);
  list-style: none;
}

li {
  container: place / inline-size;
  width: 10em;
  margin: 0;
}

@media (max-width: 44rem) {
  ul {
    gap: 0.8em 0.5em;
    font-size: min(100cqw / (min(var(--columns), 3) * 9.4), 16px);
  }

  li {
    width: 9em;
  }

  /* More than three would take a second row of tall cards, so these lie on their sides, in twos. */
  .is-crowded ul {
    gap: 0.4em;
    font-size: min(100cqw / 26.5, 16px);
  }

  .is-crowded li {
    width: 13em;
  }
}

@media (max-width: 44rem), (max-width: 60rem) and (max-height: 32rem) {
  .board {
    padding: 0.15rem 0.3rem 0.35rem;
    border-width: 0.3rem;
  }

  .rows {
    gap: 0.2rem;
  }

  header {
    margin-bottom: 0.2rem;
    line-height: 1.2;
  }

  h3 {
    font-size: 0.95rem;
  }

  p {
    font-size: 0.8rem;
  }

  .spare svg {
    height: 0.8rem;
  }
}

/* On a phone that's turned sideways, every card lies on its side, up to four in a row. */
@media (min-width: 34rem) and (max-width: 60rem) and (max-height: 32rem) {
  .board ul {
    gap: 0.3em;
    font-size: clamp(11.5px, 100cqw / (min(var(--columns), 4) * 12.4), 16px);
  }

  .board li {
    width: 12em;
  }
}

@media (prefers-reduced-motion: no-preference) {
  .is-solved li {
    animation: cheer 0.5s calc(0.7s + var(--seat) * 60ms) 2;
  }
}

@keyframes cheer {
  40% { translate: 0 -1.2em; rotate: 2deg; }
}
