.word-field {
  display: grid;
  grid-template-columns: minmax(0, 1fr);
  align-content: start;
  gap: 0.15rem;
}

label {
  font-size: 0.85rem;
}

.word-field :global(input) {
  width: 100%;
  min-height: 2.75rem;
  font-weight: 700;
  letter-spacing: 0.05em;
  text-transform: uppercase;
}

.word-field :global(.suggestions [role="listbox"]) {
  max-height: min(15rem, 40dvh);
  overflow-y: auto;
}

.word-field :global([role="option"]) {
  min-height: 2.6rem;
}

small {
  font-size: 0.8rem;
  line-height: 1.25;
  overflow-wrap: anywhere;
}

.mistake {
  color: var(--wrong);
  font-weight: 700;
}
