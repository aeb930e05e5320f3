// What there is to know about one body, for its card.
import ./lab { Lab, Pair, Refusal }
import ./roll { Seat }
import ./spelling { Word, respell, vowels_of }
import ./words { is_listed }

// What the machine would make of a pair. `mine` is the word for the body that is asking.
pub type Outlook = takes(mine: Word, theirs: Word) | refuses(Refusal)

// It's none if the two seats are the same.
pub fn outlook(lab: Lab, seat: Seat, partner: Seat) -> Outlook? {
  // A card's forecast is what the swap then does.
  claim if Pair.between(seat, partner) is some(pair) {
    if lab.after_one(pair) is some(next) {
      result == :takes(next.words[seat], next.words[partner])
    } else {
      result is some(:refuses(_))
    }
  }

  pair = try Pair.between(seat, partner)
  (first, second) = lab.preview(pair) catch refusal { return :refuses(refusal) }
  if seat == pair.first { :takes(first, second) } else { :takes(second, first) }
}

pub fn can_swap(lab: Lab, seat: Seat) -> Bool {
  any partner in 0..lab.words.size { outlook(lab, seat, partner) is some(:takes(_, _)) }
}

// Everyone that this body has swapped with since the accident, in order.
pub fn past_partners(lab: Lab, seat: Seat) -> List<Seat> {
  lab.swaps.filter(pair => pair.has(seat)).map(pair => pair.other_than(seat))
}

// Those of the vowels in the room that make a word in this body, in alphabetical order.
pub fn fitting_vowels(lab: Lab, seat: Seat) -> List<Text> {
  in_room = Set.of(lab.words.map(word => vowels_of(word))).keys()
  fitting =
    in_room.filter(vowels => respell(lab.words[seat], vowels) is some(word) and is_listed(word))
  fitting.sorted().map(vowels => vowels.utf8_lossy())
}
