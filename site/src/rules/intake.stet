// Makes up new classes. The same seed always gives the same class, so a link can name one.
// Nearly any change here changes what shared links open, which catalogue.tests is there to catch.
import random { Rng }
import ./lesson { Lesson }
import ./roll { Roll }
import ./spelling { Word, frame_of, vowels_of }
import ./words { clue_of }

pub table Level | title: Str | pupils: Size | vowels: Size | least_par: Size {
  infants       | "Infants"  | 3            | 1            | 5
  juniors       | "Juniors"  | 4            | 1            | 7
  seniors       | "Seniors"  | 5            | 2            | 8
}

const staff_size = 4

// With just two pairs, no draft that has a way home comes near being too tangled.
const goggles = 2

type Vowels = List<u8>

// The everyday words that one body can be, by their vowels.
type Family = Map<Vowels, Word>

const families: List<Family> = words.families.values().map(family => everyday_words(family))

// Most drafts can't be filled from the word list, or are too easy. At least one in a hundred will
// do.
const most_drafts = 2_000

pub fn make_lesson(level: Level, seed: u32) -> Lesson? {
  var rng = random.stream(seed, Int(level))
  for _ in 0..most_drafts {
    roll = draft_roll(level, edit rng) else continue
    found = Lesson.of(roll) catch _ { continue }
    lesson = found else continue
    if lesson.par() >= level.least_par { return lesson }
  }

  none
}

fn draft_roll(level: Level, edit rng: Rng) -> Roll? {
  // The staff have none of the pupils' vowels, or one teacher could simply go round the class.
  palette = try draft_palette(level, edit rng)
  split = 3 + rng.below(min(level.pupils, palette.size - 1) - 2)
  (class_vowels, staff_vowels) = (palette[..split], palette[split..])

  own = List.filled_by(level.pupils, seat => class_vowels[seat % split])
  donors = draft_donors(own, edit rng)
  var names = List<Word>()
  for seat, vowels in own {
    names.push(try draft_name(vowels, [own[donors[seat]]], names, edit rng))
  }

  // A teacher is no use as a go-between unless they can carry some of the class's vowels.
  for _ in 0..staff_size {
    vowels = try rng.choice(staff_vowels)
    carried = rng.sample(class_vowels, 2)
    names.push(try draft_name(vowels, carried, names, edit rng))
  }

  Roll.of(names[..level.pupils], donors, names[level.pupils..], goggles)
}

// The vowels that the class will use. Those of one large family are likely to fit other words too.
fn draft_palette(level: Level, edit rng: Rng) -> List<Vowels>? {
  large = families.filter_map(family => if family.size >= 4 { family.keys() } else { none })
  var palette = try rng.choice(large.filter(vowel_sets => vowel_sets[0].size == level.vowels))
  rng.shuffle(edit palette)
  palette
}

// Shuffles the seats until nobody would be given the vowels that they already have.
fn draft_donors(own: [Vowels], edit rng: Rng) -> List<Size> {
  var donors: List<Size> = List.filled_by(own.size, seat => seat)
  while any seat in 0..own.size { own[donors[seat]] == own[seat] } { rng.shuffle(edit donors) }
  donors
}

// A word with these vowels that is still an everyday word with each of the `others`, and whose
// consonants nobody has yet.
fn draft_name(vowels: Vowels, others: [Vowels], taken: [Word], edit rng: Rng) -> Word? {
  frames = taken.map(name => frame_of(name))
  able = families.filter_map(family => if others.all(other => family.has(other)) {
    family.get(vowels)
  } else {
    none
  })

  rng.choice(able.filter(name => not frames.has(frame_of(name))))
}

fn everyday_words(family: [Word]) -> Family {
  Map.of(family.filter(word => clue_of(word) is not none), word => (vowels_of(word), word))
}
