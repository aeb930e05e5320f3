.school {
  display: grid;
  grid-template: auto 1fr / minmax(0, 1fr);
  min-height: 100dvh;
  background: var(--wall);
  color: var(--ink);
}

.classroom {
  display: grid;
  grid-template-columns: minmax(0, 1fr) 18.5rem;
  gap: 1rem;
  width: 100%;
  max-width: 100rem;
  margin-inline: auto;
  padding: 0 1rem 1rem;
}

@media (max-width: 60rem) {
  .classroom {
    display: flex;
    flex-direction: column;
    gap: 0;
    padding-inline: 0.4rem;
  }

  .classroom > :global(.board) {
    margin-bottom: 0.5rem;
  }

  .bench {
    display: contents;
  }
}

/* A phone that's turned sideways has no height to spare, so the machine goes beside the board. */
@media (min-width: 34rem) and (max-width: 60rem) and (max-height: 32rem) {
  .classroom {
    display: grid;
    grid-template-columns: minmax(0, 1fr) 10.5rem;
    gap: 0.3rem;
    padding: 0 0.3rem 0.3rem;
  }

  .classroom > :global(.board) {
    margin-bottom: 0;
  }

  .bench {
    position: sticky;
    top: 0.3rem;
    display: block;
    align-self: start;
    max-height: calc(100dvh - 2.8rem);
    overflow-y: auto;
  }
}
