.tape {
  margin-inline: 0.7rem;
  padding: 0.7rem 0.5rem 1.1rem;
  outline: none;
  background: linear-gradient(rgb(0 0 0 / 0.14), transparent 0.6rem), white;
  font: 0.75rem / 1.6 ui-monospace, Menlo, Consolas, monospace;
  /* The bottom edge is torn off. */
  mask: conic-gradient(from 135deg at 50% calc(100% - 0.4rem), transparent 90deg, black 0) 0 0 / 0.8rem 100%;
}

h3,
p {
  margin: 0;
  font: inherit;
  text-align: center;
}

h3 {
  font-weight: 700;
  letter-spacing: 0.1em;
  text-transform: uppercase;
}

p {
  font-size: 0.68rem;
}

ol {
  margin: 0;
  padding: 0;
  list-style: none;
}

li {
  display: flex;
  align-items: center;
  gap: 0.2rem;
  margin: 0;
  padding-block: 0.15rem;
  border-top: 1px dashed #d5cdbd;
  text-align: center;
}

.swap {
  flex: 1;
}

li span {
  white-space: nowrap;
}

button {
  flex: none;
  width: 2.75rem;
  height: auto;
  min-height: 1.6rem;
  padding: 0;
  border-radius: 0.35rem;
  color: var(--wrong);
  font: 600 0.68rem / 1 var(--font-sans);
  white-space: normal;
}

@media (max-width: 60rem) {
  button {
    min-height: 2.75rem;
  }
}

/* On a phone that's turned sideways the tape is narrow, so long words go one above the other. */
@media (min-width: 34rem) and (max-width: 60rem) and (max-height: 32rem) {
  .tape {
    margin-inline: 0.2rem;
    padding-inline: 0.2rem;
  }

  .swap {
    font-size: 0.68rem;
  }

  li span {
    display: inline-block;
    white-space: normal;
  }
}
