// What a swap does to a word's letters. Y is always a consonant.

pub type Word = Text where it.bytes.all(letter => letter is 'A'..='Z'), "must be in capitals"

pub fn is_vowel(letter: u8) -> Bool { letter is 'A' | 'E' | 'I' | 'O' | 'U' }

pub fn vowels_of(word: [u8]) -> List<u8> { word.filter(is_vowel) }

// Both words have the same consonants in the same places, and vowels everywhere else.
pub spec fn share_consonants(a: [u8], b: [u8]) -> Bool {
  a.size == b.size and every at in 0..a.size {
    if is_vowel(a[at]) { is_vowel(b[at]) } else { b[at] == a[at] }
  }
}

// Puts other vowels into a word, in order. It's none unless there's one for each place.
pub fn respell(word: Word, vowels: [u8]) -> Word? {
  require vowels.all(is_vowel)
  claim (result is none) == (vowels_of(word).size != vowels.size)
  claim if result is some(new) { share_consonants(word, new) and vowels_of(new) == vowels }

  if vowels_of(word).size != vowels.size { return none }
  var new = "", placed = 0
  for at, letter in word.bytes {
    // What has been written so far is the start of the word, with the first of the new vowels.
    invariant share_consonants(word.bytes[..at], new)
    invariant placed == vowels_of(word.bytes[..at]).size and vowels_of(new) == vowels[..placed]

    if is_vowel(letter) {
      new.push(vowels[placed])
      placed += 1
    } else {
      new.push(letter)
    }
  }

  new
}

// What two words become when they exchange their vowels.
pub fn exchange(a: Word, b: Word) -> (Word, Word)? {
  claim (result is none) == (vowels_of(a).size != vowels_of(b).size)
  claim if result is some((new_a, new_b)) {
    share_consonants(a, new_a)
      and vowels_of(new_a) == vowels_of(b)
      and share_consonants(b, new_b)
      and vowels_of(new_b) == vowels_of(a)
  }

  (try respell(a, vowels_of(b)), try respell(b, vowels_of(a)))
}

// The part of a word that stays with its body, such as B_LL.
pub fn frame_of(word: Str) -> Text {
  word.bytes.map(letter => if is_vowel(letter) { '_' } else { letter }).utf8_lossy()
}
