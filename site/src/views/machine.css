.machine {
  position: relative;
}

.cabinet {
  display: grid;
  gap: 0.6rem;
  padding: 0.9rem;
  border-radius: 1rem;
  outline: none;
  background: linear-gradient(#4d6b74, #36505a);
  box-shadow: inset 0 2px 0 rgb(255 255 255 / 0.3), inset 0 -5px 0 rgb(0 0 0 / 0.25), 0 0.3rem 0.8rem rgb(60 40 10 / 0.35);
  color: white;
}

.screen {
  min-height: 7.4rem;
  margin: 0;
  padding: 0.6rem 0.75rem;
  border: 3px solid #1d2b30;
  border-radius: 0.7rem;
  background: repeating-linear-gradient(transparent 0 2px, rgb(0 0 0 / 0.16) 2px 3px), #0e2a1f;
  box-shadow: inset 0 0 1.2rem rgb(0 0 0 / 0.7);
  color: #a6ffc4;
  font: 600 0.9rem / 1.35 ui-monospace, Menlo, Consolas, monospace;
  text-shadow: 0 0 0.5em rgb(90 255 150 / 0.45);
}

.screen.alarm {
  background-color: #35130f;
  color: #ffc2a8;
  text-shadow: 0 0 0.5em rgb(255 110 60 / 0.5);
}

.counters {
  display: grid;
  grid-template-columns: repeat(3, 1fr);
  gap: 0.5rem;
  margin: 0;
  text-align: center;
}

dt {
  color: inherit;
  font-size: 0.7rem;
  letter-spacing: 0.1em;
  text-transform: uppercase;
}

dd {
  margin: 0;
  border-radius: 0.4rem;
  background: #1d2b30;
  color: var(--gold);
  font: 700 1.25rem / 1.5 ui-monospace, Menlo, Consolas, monospace;
}

.buttons {
  display: grid;
  grid-template-columns: repeat(4, 1fr);
  gap: 0.4rem;
}

.buttons button {
  flex-direction: column;
  gap: 0.1rem;
  min-width: 0;
  height: auto;
  padding: 0.4rem 0;
  border: 0;
  background: var(--paper);
  box-shadow: 0 3px 0 #1d2b30;
  color: var(--ink);
  font-size: 0.78rem;
}

.buttons button:active:enabled {
  translate: 0 2px;
  box-shadow: 0 1px 0 #1d2b30;
}

.buttons .help {
  background: var(--gold);
}

button:focus-visible {
  outline: 3px solid white;
}

/* On a narrow screen the cabinet is a bar along the bottom, so it's always beside the cards. */
@media (max-width: 60rem) {
  .machine {
    position: sticky;
    bottom: 0;
    z-index: 2;
  }

  .top {
    display: none;
  }

  .cabinet {
    grid-template-columns: 2fr 3fr;
    align-items: end;
    gap: 0.4rem;
    padding: 0.5rem 0.5rem 0.75rem;
    border-radius: 0.8rem 0.8rem 0 0;
  }

  .screen {
    grid-column: 1 / -1;
    min-height: 4rem;
    padding: 0.3rem 0.5rem;
    font-size: 0.8rem;
  }

  .counters,
  .buttons {
    gap: 0.2rem;
  }

  dt {
    font-size: 0.62rem;
    letter-spacing: 0;
  }

  dd {
    font-size: 0.9rem;
  }

  .buttons button {
    font-size: 0.68rem;
  }
}

/* It's a column again on a phone that's turned sideways. */
@media (min-width: 34rem) and (max-width: 60rem) and (max-height: 32rem) {
  .machine {
    position: static;
  }

  .cabinet {
    grid-template-columns: minmax(0, 1fr);
    border-radius: 0.8rem;
  }

  .screen {
    min-height: 8.2rem;
    font-size: 0.72rem;
  }

  .buttons {
    grid-template-columns: 1fr 1fr;
    gap: 0.35rem 0.25rem;
  }
}
