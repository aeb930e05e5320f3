// Small classes for the tests of the rules.
import random { Rng }
import ./design { Design, Sleeper }
import ./game { Game }
import ./lab { Pair }
import ./lesson { Lesson }
import ./roll { Roll, Seat }
import ./spelling { Word, frame_of, vowels_of }
import ./term
import ./words { clue_of, families }

// BELL and PAT in seats 0 and 1, who woke as BALL and PET. The teachers sit from seat 2 on.
pub fn bell_and_pat(teachers: [Word], goggles: Size) -> Roll {
  Roll.of(["BELL", "PAT"], [1, 0], teachers, goggles) else panic("a teacher isn't in the list")
}

pub fn pair(a: Seat, b: Seat) -> Pair { Pair.between(a, b) else panic("a pair takes two seats") }

pub fn timetabled(number: Int) -> Lesson {
  term.period(number)?.lesson else panic("class {number} isn't offered")
}

// A game in which these seats have been picked in turn, after a Hint if it takes one.
pub fn played(lesson: Lesson, seats: [Seat], takes_hint: Bool = false) -> Game {
  var game = Game(lesson)
  if takes_hint { game.play(:hint) }
  for seat in seats { game.play(:pick(seat)) }
  game
}

// It has a way home. But if PEP swaps with PIT and then with BEG, that's too tangled to rule out.
pub fn thicket() -> Roll {
  pupils: List<Word> = ["BILL", "MOSS", "PECK", "POP", "TON", "BUT"]
  Roll.of(pupils, [1, 0, 3, 2, 5, 4], ["BEG", "TACK", "PIN", "PIT"], 3)
    else panic("it's a fair accident")
}

// Each list is of words with spaces between, in which "-" stands for a blank.
pub fn designed(names: Str, woke_as: Str, teachers: Str, goggles: Size) -> Design {
  (before, after) = (split(names), split(woke_as))
  Design {
    pupils: List.filled_by(before.size, seat => Sleeper {
      name: before[seat],
      woke_as: after[seat],
    }),
    teachers: split(teachers),
    goggles,
  }
}

fn split(text: Str) -> List<Text> { text.words().list().map(word => word.replace("-", "")) }

// A fair design, which may have no way home. Its pupils are in rings, each of which passed round
// the vowels of one family, so a class may mix words of one vowel and of two.
pub fn random_design(edit rng: Rng, most_pupils: Int = 6, most_teachers: Int = 4) -> Design {
  loop {
    if try_design(edit rng, most_pupils, most_teachers) is some(design) { return design }
  }
}

fn try_design(edit rng: Rng, most_pupils: Int, most_teachers: Int) -> Design? {
  var design = Design { pupils: [], teachers: [], goggles: 0 }, in_room = List<List<u8>>()
  size = 2 + rng.below(most_pupils - 1)
  while design.pupils.size + 2 <= size {
    palette = (try rng.choice(families.values())).map(word => vowels_of(word))
    ring = rng.sample(palette, min(2 + rng.below(size - design.pupils.size - 1), palette.size))
    in_room.extend(palette)
    for at, vowels in ring {
      (name, woke_as) = try random_body(design, vowels, ring[(at + 1) % ring.size], edit rng)
      design.pupils.push(Sleeper { name, woke_as })
    }
  }

  for _ in 0..1 + rng.below(most_teachers) {
    carried = vowels_of((try rng.choice(design.pupils)).name)
    (name, _) = try random_body(design, try rng.choice(in_room), carried, edit rng)
    design.teachers.push(name)
  }

  design.goggles = min(1 + rng.below(4), min(design.teachers.size, 3))
  design
}

// A name with new consonants and these vowels of its own, and what it is with the others.
fn random_body(design: Design, own: [u8], others: [u8], edit rng: Rng) -> (Word, Word)? {
  taken = design.names().map(name => frame_of(name))
  rng.choice(families.values().filter_map(family => {
    name = try family.first_where(word => vowels_of(word) == own and clue_of(word) is not none)
    if taken.has(frame_of(name)) { return none }
    (name, try family.first_where(word => vowels_of(word) == others))
  }))
}
