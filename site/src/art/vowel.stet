// Each vowel has a colour and a look, which go wherever it goes.

pub table Vowel | letter: Char | color: Literal {
  a             | 'A'          | "#ff9382"
  e             | 'E'          | "#ffd457"
  i             | 'I'          | "#8ddf94"
  o             | 'O'          | "#86c9ff"
  u             | 'U'          | "#d2acff"
}

pub fn Vowel.of(letter: Char) -> Vowel? { Vowel.all.first_where(vowel => vowel.letter == letter) }

// A word's first vowel sets the eyes and its last sets the mouth.
pub data Expression { eyes: Vowel, mouth: Vowel }

pub fn Expression.of(word: Str) -> Expression {
  var vowels = List<Vowel>()
  for letter in word.chars {
    if Vowel.of(letter) is some(vowel) { vowels.push(vowel) }
  }

  eyes = vowels.first() else panic("every word has a vowel")
  Expression { eyes, mouth: vowels[vowels.size - 1] }
}

expect Expression.of("BELL") == Expression { eyes: :e, mouth: :e }
expect Expression.of("TUNA") == Expression { eyes: :u, mouth: :a }
