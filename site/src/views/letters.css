.letters {
  white-space: nowrap;
}

b {
  font-weight: 800;
}

.vowel {
  display: inline-block;
  min-width: 1.05em;
  margin-inline: 0.05em;
  border-radius: 0.24em;
  color: var(--ink);
  line-height: 1.2;
  text-align: center;
}
