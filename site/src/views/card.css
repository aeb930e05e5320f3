/* Everything on a card is measured in ems, and the board sets the font size. */
.body {
  --rim: 0.45em;
  position: relative;
  display: flex;
  flex-direction: column;
  align-items: stretch;
  justify-content: start;
  gap: 0.3em;
  width: 100%;
  height: 100%;
  padding: var(--rim);
  border-radius: 0.6em;
  background: var(--paper);
  box-shadow: 0 0.25em 0.7em rgb(0 0 0 / 0.4);
  color: var(--ink);
  font-size: 1em;
  line-height: 1.2;
  text-align: center;
  white-space: normal;
  cursor: pointer;
  transition: translate 0.15s, rotate 0.15s, box-shadow 0.15s, filter 0.15s;
}

@media (hover: hover) {
  .body:hover {
    translate: 0 -0.2em;
  }
}

.body:focus-visible {
  outline: 3px solid white;
  outline-offset: 5px;
}

.is-hinted {
  box-shadow: 0 0 0 0.3em var(--gold), 0 0 1.6em var(--gold);
}

.body[aria-pressed="true"] {
  translate: 0 -0.5em;
  rotate: -1.5deg;
  box-shadow: 0 0 0 0.25em var(--spark), 0 0 1.8em var(--spark);
}

.is-refused {
  filter: brightness(0.84) saturate(0.8);
}

.photo {
  position: relative;
  display: block;
}

.photo > :global(.portrait) {
  display: block;
  width: 100%;
  border-radius: 0.35em;
}

.word {
  container-type: inline-size;
  font-size: 1.55em;
}

/* A long word shrinks to fit. No letter is much over an em wide. */
.word > :global(.letters) {
  font-size: min(1em, 100cqw / (var(--letters) + 0.3));
  letter-spacing: 0.02em;
}

.tag {
  --edge: #c4372f;
  display: flex;
  flex-direction: column;
  border: 0.12em solid var(--edge);
  border-radius: 0.45em;
  background: white;
  overflow: hidden;
}

.is-home .tag {
  --edge: #1f7a48;
}

.name {
  padding-block: 0.1em 0.2em;
  background: var(--edge);
  color: white;
  font-size: 0.8em;
  font-weight: 700;
  letter-spacing: 0.06em;
}

.clue {
  display: grid;
  place-content: center;
  min-height: 2.6em;
  padding-inline: 0.25em;
  font: italic 0.94em / 1.1 var(--font-heading);
  text-wrap: balance;
}

.foot {
  container-type: inline-size;
  position: relative;
  flex: 1;
  margin: 0 calc(-1 * var(--rim)) calc(-1 * var(--rim));
  padding: 0 var(--rim) var(--rim);
}

.fits {
  display: flex;
  flex-wrap: wrap;
  align-items: center;
  justify-content: center;
  gap: 0.3em 0.45em;
  font-size: 0.78em;
}

.foot:has(.forecast) .fits {
  opacity: 0;
}

.fits small {
  color: #675d52;
  font-size: 1em;
}

/* Vowels that travel together are joined into one tile. */
.fits :global(.letters) {
  border-radius: 0.3em;
  box-shadow: 0 0 0 1px rgb(0 0 0 / 0.35);
  overflow: hidden;
}

.fits :global(.vowel) {
  margin: 0;
  border-radius: 0;
  vertical-align: top;
}

.stamps {
  position: absolute;
  inset: -0.2em;
  display: flex;
  flex-flow: column wrap;
  align-content: space-between;
  gap: 0.1em;
}

.stamp {
  width: 1.8em;
  height: 1.8em;
  border: 0.12em solid #c92a2a;
  border-radius: 50%;
  background: #9db9c6;
}

/* It's laid over the foot of the card, so that it hides no face or clue, and nothing moves. */
.forecast {
  position: absolute;
  inset: -0.05em 0 0;
  align-content: center;
  border-radius: 0 0 0.65em 0.65em;
  background: var(--ink);
  color: white;
  font-size: min(0.95em, 8.6cqw);
  white-space: nowrap;
}

.is-refused .forecast {
  background: white;
  color: #8f1d1d;
  font-weight: 700;
}

@media (max-width: 60rem) {
  /* A card that gets the focus is scrolled clear of the machine. */
  .body {
    scroll-margin-bottom: 9rem;
  }

  .body[aria-pressed="true"] {
    translate: 0 -0.1em;
  }

  .photo > :global(.portrait) {
    aspect-ratio: 10 / 7;
  }
}

/* Where the board is short of height it makes its places wide, and the photograph goes at the side. */
@container place (min-width: 11em) {
  .body {
    --rim: 0.25em;
    display: grid;
    grid-template: "photo word" auto "photo tag" 1fr "foot foot" auto / 33% minmax(0, 1fr);
    gap: 0.15em 0.25em;
  }

  .photo {
    grid-area: photo;
  }

  .photo > :global(.portrait) {
    position: absolute;
    height: 100%;
    aspect-ratio: auto;
  }

  .stamp {
    width: 1.05em;
    height: 1.05em;
  }

  .word {
    font-size: 1.25em;
    line-height: 1.1;
  }

  .name {
    padding-block: 0 0.1em;
    letter-spacing: 0;
  }

  .clue {
    flex: 1;
    min-height: 2.25em;
    padding-inline: 0.1em;
    font-size: 0.88em;
  }

  .foot {
    grid-area: foot;
    padding-top: 0.15em;
  }
}

@media (prefers-reduced-motion: no-preference) {
  .body :global(.backdrop) {
    transition: fill 0.3s;
  }

  .word :global(.vowel) {
    transition: scale 0.35s cubic-bezier(0.3, 1.9, 0.6, 1);
  }

  .is-vacant :global(.backdrop) {
    fill: #aab4b6;
    transition: none;
  }

  .is-vacant :global(.face) {
    opacity: 0;
  }

  .is-vacant .word :global(.vowel) {
    scale: 0;
    transition: none;
  }

  .body :global(.eye) {
    transform-origin: 0 50px;
    animation: blink 6s calc(var(--seat) * -1.7s) infinite;
  }
}

@keyframes blink {
  97%, to { scale: 1; }
  98.5% { scale: 1 0.1; }
}
