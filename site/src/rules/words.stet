// The built-in list of words.
//
// Each line of words.txt has a word and then its clue. An uncommon word has no clue, so a swap may
// make it, but it's never anyone's name. When you add a word, add every everyday word that has the
// same consonants, or the machine will refuse swaps that look fair.
//
// Surprise classes are drawn from this list, so only a clue's wording can change without changing
// what shared links open.
import ./spelling { Word, frame_of }

const source: Str = embed "words.txt"
const clues: Map<Word, Text> = read_clues(source)

// The words that one body can be, such as BALL, BELL and BULL.
pub const families: Map<Text, List<Word>> = group_by_frame(clues.keys())

// The words that can be somebody's name, in alphabetical order.
pub const names: List<Word> = clues.keys().filter(word => clue_of(word) is not none).sorted()

pub fn is_listed(word: Str) -> Bool { clues.has(word) }

pub fn clue_of(word: Str) -> Text? {
  clue = try clues.get(word)
  if clue.is_empty() { none } else { clue }
}

fn read_clues(text: Str) -> Map<Word, Text> {
  var found = Map<Word, Text>()
  for line in text.lines() {
    if line.is_blank() { continue }
    (head, clue) = line.cut(' ')
    word = Word.of(head) else panic("{head} isn't in capitals")
    found[word] = clue else ""
  }

  found
}

fn group_by_frame(words: [Word]) -> Map<Text, List<Word>> {
  var groups = Map<Text, List<Word>>()
  for word in words { groups.get_or_insert(frame_of(word), []).push(word) }
  groups
}
