.school {
  min-height: 100dvh;
  background: var(--wall);
  color: var(--ink);
}

.maker {
  width: min(40rem, 100% - 0.8rem);
  margin-inline: auto;
  padding-bottom: 1rem;
}

form {
  display: grid;
  grid-template-columns: minmax(0, 1fr);
  gap: 0.7rem;
  max-width: none;
  padding: clamp(0.7rem, 3vw, 1.4rem);
  border-radius: 0.9rem;
  background: var(--paper);
  box-shadow: 0 0.3rem 0.8rem rgb(60 40 10 / 0.3);
}

.editing {
  margin: 0;
  overflow-wrap: anywhere;
  font-size: 0.9rem;
}

fieldset {
  display: grid;
  grid-template-columns: minmax(0, 1fr);
  gap: 0.6rem;
  margin: 0;
  padding: 0;
  border: 0;
}

legend {
  margin: 0;
  padding: 0;
  font: 700 1.2rem var(--font-heading);
}

fieldset p {
  margin: 0;
  font: italic 0.95rem var(--font-heading);
}

fieldset > button {
  justify-self: start;
}

button,
input,
select {
  min-height: 2.75rem;
}

.pupil,
.teacher {
  display: grid;
  grid-template-columns: minmax(0, 1fr) auto;
  gap: 0.4rem;
}

.pupil {
  grid-template-columns: repeat(2, minmax(0, 1fr)) auto;
}

.staff {
  display: grid;
  grid-template-columns: repeat(2, minmax(0, 1fr));
  gap: 0.6rem 0.4rem;
}

.remove {
  align-self: start;
  width: 2.75rem;
  margin-top: 1.4rem;
}

.goggles {
  display: flex;
  align-items: center;
  gap: 0.7rem;
}

select {
  width: 5rem;
}

.mistake {
  margin-top: -0.5rem;
  color: var(--wrong);
  font-size: 0.8rem;
  font-weight: 700;
}

.verdict {
  /* The buttons below come into view with it. */
  scroll-margin-bottom: 7.5rem;
  min-height: 3.9rem;
  margin: 0;
  padding: 0.6rem 0.75rem;
  border-radius: 0.7rem;
  background: #0e2a1f;
  color: #a6ffc4;
  font: 600 0.9rem / 1.35 ui-monospace, Menlo, Consolas, monospace;
}

.verdict.alarm {
  background: #35130f;
  color: #ffc2a8;
}

.actions {
  display: grid;
  grid-template-columns: repeat(auto-fit, minmax(7.5rem, 1fr));
  gap: 0.5rem;
}

.clear {
  justify-self: center;
}
