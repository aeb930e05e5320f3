.notice {
  width: min(54rem, 100vw - 1rem);
  max-width: none;
  background: var(--paper);
  color: var(--ink);
}

.notice[open] {
  display: grid;
  gap: 0.7rem;
}

.narrow {
  width: min(36rem, 100vw - 1rem);
}

header {
  display: flex;
  align-items: center;
  justify-content: space-between;
  margin: 0;
}

h2 {
  margin: 0;
  font-size: 1.6rem;
}
