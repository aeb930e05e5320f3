import ../art/vowel { Vowel }

// Spells out some text, with each vowel on a tile of its own colour.
pub view Letters(text: Str) {
  <span class="letters">
    for at, byte in text.bytes key at {
      letter = Char(byte)
      if Vowel.of(letter) is some(vowel) {
        <b class="vowel" style.background-color={vowel.color}>"{letter}"</b>
      } else {
        <b>"{letter}"</b>
      }
    }
  </span>
}
