.school {
  display: grid;
  grid-template: auto 1fr / minmax(0, 1fr);
  min-height: 100dvh;
  background: var(--wall);
  color: var(--ink);
}

.classroom {
  display: grid;
  grid-template-columns: minmax(0, 1fr) 18.5rem;
  gap: 1rem;
  width: 100%;
  max-width: 100rem;
  margin-inline: auto;
  padding: 0 1rem 1rem;
}

@media (max-width: 60rem) {
  .classroom {
    display: flex;
    flex-direction: column;
    gap: 0;
    padding-inline: 0.4rem;
  }

  .classroom > :global(.board) {
    margin-bottom: 0.5rem;
  }

  .bench {
    display: contents;
  }
}
