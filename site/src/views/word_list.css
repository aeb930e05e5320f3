.found {
  height: 55dvh;
  overflow-y: auto;
}

ul {
  display: grid;
  grid-template-columns: repeat(auto-fill, minmax(15rem, 1fr));
  gap: 0 1.2rem;
  margin: 0;
  padding: 0;
  font-size: 0.82rem;
  list-style: none;
}

li {
  margin: 0;
  padding-block: 0.3rem;
  border-bottom: 1px solid #e6dcc6;
  word-spacing: 0.3em;
}
