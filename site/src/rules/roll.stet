// Who is in a class, and what the accident did to them.
import ./spelling { Word, share_consonants, vowels_of }
import ./words { is_listed }

// The room has this many places, and the search relies on there being few pairs.
pub const most_pupils = 6
pub const most_teachers = 4

// A body's place on the roll. The pupils come first, and then the teachers.
pub type Seat = Size

pub data Pupil { name: Word, woke_as: Word }

pub type Roll {
  pub readonly pupils: List<Pupil>,
  pub readonly teachers: List<Word>,
  // A teacher needs a pair of goggles to go near the machine, so this many can be drafted.
  pub readonly goggles: Size,
}
  claim 2 <= @pupils.size <= most_pupils and @teachers.size <= most_teachers
  claim every teacher in @teachers { is_listed(teacher) }
  claim every pupil in @pupils { is_listed(pupil.name) and is_listed(pupil.woke_as) }
  // Each pupil kept their consonants and received somebody else's vowels.
  claim every pupil in @pupils {
    share_consonants(pupil.name, pupil.woke_as)
      and vowels_of(pupil.woke_as) != vowels_of(pupil.name)
      and any other in @pupils { vowels_of(other.name) == vowels_of(pupil.woke_as) }
  }
  // The vowels only changed hands. Nobody's were lost, and nobody's went to two pupils.
  claim is_permutation(
    @pupils.map(pupil => vowels_of(pupil.woke_as)),
    @pupils.map(pupil => vowels_of(pupil.name)),
  )

// Has the accident, in which the pupil in each seat gets the vowels of the one in `donors[seat]`.
// It's none if that leaves anyone unchanged, if any word isn't in the list, or if they don't fit.
pub fn Roll.of(names: [Word], donors: [Seat], teachers: [Word], goggles: Size) -> Roll? {
  claim if result is some(roll) {
    roll.names() == names + teachers
      and roll.pupils.size == names.size
      and roll.goggles == goggles
      and every seat, pupil in roll.pupils {
        vowels_of(pupil.woke_as) == vowels_of(names[donors[seat]])
      }
  }

  if donors.sorted() != List.filled_by(names.size, seat => seat) { return none }

  var pupils = List<Pupil>()
  for seat, name in names {
    woke_as = try spelling.respell(name, vowels_of(names[donors[seat]]))
    pupils.push(Pupil { name, woke_as })
  }

  Roll.woken(pupils, teachers, goggles)
}

// The roll for an accident that has already happened. It's none if no accident could do that.
pub fn Roll.woken(take pupils: List<Pupil>, take teachers: List<Word>, goggles: Size) -> Roll? {
  claim if result is some(roll) {
    roll.pupils == old pupils and roll.teachers == old teachers and roll.goggles == goggles
  }

  if not (2 <= pupils.size <= most_pupils) or teachers.size > most_teachers { return none }
  if not teachers.all(is_listed) { return none }
  for pupil in pupils {
    if not is_listed(pupil.name) or not is_listed(pupil.woke_as) { return none }
    if vowels_of(pupil.woke_as) == vowels_of(pupil.name) { return none }
    if spelling.respell(pupil.name, vowels_of(pupil.woke_as)) != pupil.woke_as { return none }
  }

  held = pupils.map(pupil => vowels_of(pupil.woke_as))
  own = pupils.map(pupil => vowels_of(pupil.name))
  if not is_rearranged(held, own) { return none }
  prove held == pupils.map(pupil => vowels_of(pupil.woke_as))
  prove own == pupils.map(pupil => vowels_of(pupil.name))
  prove is_permutation(pupils.map(pupil => vowels_of(pupil.woke_as)), own)
  Roll { pupils, teachers, goggles }
}

fn is_rearranged(held: [List<u8>], own: [List<u8>]) -> Bool {
  claim if result { is_permutation(held, own) }

  held.sorted() == own.sorted()
}

pub fn Roll.size(self) -> Int { @pupils.size + @teachers.size }

pub fn Roll.is_pupil(self, seat: Seat) -> Bool { seat < @pupils.size }

// Everyone's real name, by seat.
pub fn Roll.names(self) -> List<Word> { @pupils.map(pupil => pupil.name) + @teachers }

// What everyone answers to just after the accident, which the teachers missed.
pub fn Roll.first_words(self) -> List<Word> {
  claim is_permutation(result.map(word => vowels_of(word)), @names().map(name => vowels_of(name)))

  words = @pupils.map(pupil => pupil.woke_as) + @teachers
  spec staff = @teachers.map(teacher => vowels_of(teacher))
  prove words.map(word => vowels_of(word)) == @pupils.map(pupil => vowels_of(pupil.woke_as)) + staff
  prove @names().map(name => vowels_of(name)) == @pupils.map(pupil => vowels_of(pupil.name)) + staff
  words
}
