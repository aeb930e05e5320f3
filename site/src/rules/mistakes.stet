// Says what's wrong with a design, part by part. It's `Design.roll` that decides, so a slip here
// can only give a poor explanation.
import ./design { Design, Sleeper }
import ./roll { Seat }
import ./spelling { Word, frame_of, vowels_of }
import ./words { clue_of, families, is_listed }

pub type Mistake =
  | blank
  | unlisted
  | no_clue
  | same_consonants(other: Text)
  | unchanged
  | other_consonants(name: Text)
  | other_vowels(lost: Text, gained: Text)

// Of two bodies with the same consonants, the later is at fault.
pub fn in_name(design: Design, seat: Seat) -> Mistake? {
  names = design.names()
  name = names[seat]
  if name.is_empty() { return :blank }
  if not is_listed(name) { return :unlisted }
  if clue_of(name) is none { return :no_clue }
  :same_consonants(try names[..seat].first_where(other => frame_of(other) == frame_of(name)))
}

// The vowels are only counted once every pupil's own two words make sense.
pub fn in_waking(design: Design, seat: Seat) -> Mistake? {
  if in_sleeper(design.pupils[seat]) is some(mistake) { return mistake }
  if design.pupils.any(pupil => not is_listed(pupil.name) or in_sleeper(pupil) is not none) {
    return none
  }

  own = design.pupils.map(pupil => vowels_of(pupil.name))
  held = design.pupils.map(pupil => vowels_of(pupil.woke_as))
  lost = unmatched(own, held)[try unmatched(held, own).find(seat)]
  :other_vowels(own[lost].utf8_lossy(), held[seat].utf8_lossy())
}

pub fn has_spare_goggles(design: Design) -> Bool { design.goggles > design.teachers.size }

pub fn any_in_pupils(design: Design) -> Bool {
  any seat in 0..design.pupils.size {
    in_name(design, seat) is not none or in_waking(design, seat) is not none
  }
}

fn in_sleeper(pupil: Sleeper) -> Mistake? {
  if pupil.woke_as.is_empty() { return :blank }
  if pupil.woke_as == pupil.name { return :unchanged }
  if is_listed(pupil.name) and frame_of(pupil.woke_as) != frame_of(pupil.name) {
    return :other_consonants(pupil.name)
  }

  if is_listed(pupil.woke_as) { none } else { :unlisted }
}

// The seats whose vowels are left over, once each has been paired off with one of the others.
fn unmatched(vowels: [List<u8>], others: [List<u8>]) -> List<Seat> {
  var seats = List<Seat>()
  for seat, these in vowels {
    earlier = vowels[..seat].count(those => those == these)
    if earlier >= others.count(those => those == these) { seats.push(seat) }
  }

  seats
}

// The names that begin with what has been typed for this seat, and whose consonants are free.
pub fn names_to_offer(design: Design, seat: Seat) -> List<Word> {
  var others = design.names()
  start = others.remove(seat)
  if start.is_empty() { return [] }
  taken = others.map(name => frame_of(name))
  words.names.filter(name => name.starts_with(start) and not taken.has(frame_of(name)))
}

// They're all offered unless one has been begun, so that a choice is easy to change.
pub fn wakings_to_offer(pupil: Sleeper) -> List<Word> {
  wakings = wakings_of(pupil.name)
  begun = wakings.filter(word => word != pupil.woke_as and word.starts_with(pupil.woke_as))
  if begun.is_empty() { wakings } else { begun }
}

// The other listed words that have this name's consonants.
pub fn wakings_of(name: Str) -> List<Word> {
  if not is_listed(name) { return [] }
  family = families.get(frame_of(name)) else panic("every listed word has a family")
  family.filter(word => word != name)
}
