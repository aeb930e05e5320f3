.lead {
  display: flex;
  align-items: center;
  justify-content: space-between;
  gap: 0.7rem;
}

.total {
  margin: 0;
}

.classes,
.kept {
  display: grid;
  grid-template-columns: repeat(auto-fill, minmax(min(11.5rem, 45%), 1fr));
  gap: 0.7rem;
  margin: 0;
  padding: 0;
  list-style: none;
}

li {
  margin: 0;
}

.kept {
  outline: none;
}

.kept li {
  display: grid;
  grid-template: 1fr auto / minmax(0, 1fr);
  gap: 0.3rem;
}

.tools {
  display: grid;
  grid-template-columns: 1fr 1fr;
  gap: 0.3rem;
}

.tools button {
  padding-inline: 0;
  font-size: 0.85rem;
}

h3 {
  margin: 0;
}

.surprises {
  display: grid;
  grid-template-columns: repeat(auto-fit, minmax(12rem, 1fr));
  gap: 0.7rem;
}

.surprises button {
  flex-direction: column;
  gap: 0;
  height: auto;
  padding-block: 0.5rem;
}
