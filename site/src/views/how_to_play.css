p,
ol {
  margin: 0;
  font-size: 0.95rem;
}

.vowels {
  display: flex;
  justify-content: center;
  gap: 0.8rem;
  margin: 0;
  padding: 0;
  font-weight: 800;
  list-style: none;
  text-align: center;
}

.vowels li {
  margin: 0;
}

.vowels svg {
  display: block;
  width: min(3.4rem, 12vw);
}
