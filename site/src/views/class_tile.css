a {
  display: grid;
  grid-template-columns: minmax(0, 1fr);
  align-content: space-between;
  gap: 0.15rem;
  height: 100%;
  padding: 0.4rem;
  border-radius: 0.5rem;
  background: white;
  box-shadow: 0 1px 4px rgb(60 40 10 / 0.3);
  color: var(--ink);
  font-size: 0.85rem;
  text-decoration: none;
}

a:hover,
a[aria-current] {
  box-shadow: 0 0 0 3px var(--primary);
}

a > :global(.class-photo) {
  width: 100%;
  border-radius: 0.3rem;
}

strong {
  overflow-wrap: anywhere;
  white-space: pre-wrap;
}

.score {
  display: flex;
  align-items: center;
  justify-content: space-between;
}
