.lead {
  display: flex;
  align-items: center;
  justify-content: space-between;
  gap: 0.7rem;
}

.total {
  margin: 0;
}

.classes {
  display: grid;
  grid-template-columns: repeat(auto-fill, minmax(min(11.5rem, 45%), 1fr));
  gap: 0.7rem;
  margin: 0;
  padding: 0;
  list-style: none;
}

li {
  margin: 0;
}

a {
  display: grid;
  gap: 0.15rem;
  height: 100%;
  padding: 0.4rem;
  border-radius: 0.5rem;
  background: white;
  box-shadow: 0 1px 4px rgb(60 40 10 / 0.3);
  color: var(--ink);
  font-size: 0.85rem;
  text-decoration: none;
}

a:hover,
a[aria-current] {
  box-shadow: 0 0 0 3px var(--primary);
}

a > :global(.class-photo) {
  width: 100%;
  border-radius: 0.3rem;
}

.score {
  display: flex;
  align-items: center;
  justify-content: space-between;
}

h3 {
  margin: 0;
}

.surprises {
  display: grid;
  grid-template-columns: repeat(auto-fit, minmax(12rem, 1fr));
  gap: 0.7rem;
}

.surprises button {
  flex-direction: column;
  gap: 0;
  height: auto;
  padding-block: 0.5rem;
}
