// The machine, and everyone standing round it. Only `Lab.swap` changes a word.
import json { Json }
import ./roll { Roll, Seat }
import ./spelling { Word, exchange, share_consonants, vowels_of }
import ./words { is_listed }

// The lower seat comes first, so two bodies make the same pair whichever was picked first.
pub data Pair { first: Seat, second: Seat } where first < second
pub Pair is Json

pub fn Pair.between(a: Seat, b: Seat) -> Pair? {
  claim (result is none) == (a == b)
  claim if result is some(pair) { pair.has(a) and pair.has(b) }

  if a == b { none } else { Pair { first: min(a, b), second: max(a, b) } }
}

pub fn Pair.has(self, seat: Seat) -> Bool { seat == @first or seat == @second }

pub fn Pair.other_than(self, seat: Seat) -> Seat {
  if seat == @first { @second } else { @first }
}

pub type Refusal =
  | both_pupils
  | already_swapped
  | no_goggles
  | uneven
  | same_vowels
  | unlisted(Word)

pub type Lab {
  pub readonly roll: Roll,
  // What each body answers to now, by seat.
  pub readonly words: List<Word>,
  // The swaps since the accident, oldest first.
  pub readonly swaps: List<Pair>,
  // The teachers who have been given goggles.
  pub readonly drafted: List<Seat>,
}
  claim @words.size == @roll.size()
  claim every word in @words { is_listed(word) }
  // Nobody ever loses a consonant, and vowels only ever move by the swaps on record.
  claim every seat, word in @words { share_consonants(@roll.names()[seat], word) }
  claim every seat, word in @words {
    0 <= source_of(seat, @swaps) < @words.size
      and vowels_of(word) == vowels_of(@roll.first_words()[source_of(seat, @swaps)])
  }
  // So no vowels are ever lost or made, and everyone's own are somewhere in the room.
  claim is_permutation(
    @words.map(word => vowels_of(word)),
    @roll.names().map(name => vowels_of(name)),
  )
  // No pair swaps twice. The accident handled every pair of pupils, so each swap has a teacher.
  claim every later in 0..@swaps.size {
    every earlier in 0..later { @swaps[earlier] != @swaps[later] }
  }
  claim every pair in @swaps { @roll.pupils.size <= pair.second < @words.size }
  // Every teacher who has swapped has goggles, and there are only so many.
  claim every pair in @swaps {
    @drafted.has(pair.second) and (pair.first < @roll.pupils.size or @drafted.has(pair.first))
  }
  claim @drafted.size <= @roll.goggles
  // No goggles are wasted on a pupil or a bystander, and nobody gets a second pair.
  claim every seat in @drafted {
    seat >= @roll.pupils.size and any pair in @swaps { pair.has(seat) }
  }
  claim @drafted.all_distinct(seat => seat)

// The seat that held this seat's vowels before these swaps.
spec fn source_of(seat: Int, swaps: [Pair]) -> Int {
  last = swaps.last() else return seat
  before = if seat == last.first {
    last.second
  } else if seat == last.second {
    last.first
  } else {
    seat
  }

  source_of(before, swaps[..swaps.size - 1])
}

// The lab just after the accident.
pub fn Lab.new(roll: Roll) -> Lab {
  claim result.roll == roll and result.words == roll.first_words()
  claim result.swaps.is_empty() and result.drafted.is_empty()

  Lab { roll: copy roll, words: roll.first_words(), swaps: [], drafted: [] }
}

pub fn Lab.is_home(self, seat: Seat) -> Bool { @words[seat] == @roll.names()[seat] }

pub fn Lab.count_home(self) -> Int {
  var count = 0
  for seat in 0..@words.size {
    if @is_home(seat) { count += 1 }
  }

  count
}

pub fn Lab.words_of(self, pair: Pair) -> (Word, Word) { (@words[pair.first], @words[pair.second]) }

pub fn Lab.is_solved(self) -> Bool { @words == @roll.names() }

// Every pair that the accident didn't handle, which is every pair with a teacher in it.
pub fn Lab.pairs(self) -> List<Pair> {
  claim every pair: Pair {
    result.has(pair) == (@roll.pupils.size <= pair.second < @words.size)
  }

  var pairs = List<Pair>()
  for second in @roll.pupils.size..@words.size {
    for first in 0..second {
      invariant every pair: Pair {
        pairs.has(pair)
          == (@roll.pupils.size <= pair.second < second
            or (pair.second == second and pair.first < first))
      }

      pairs.push(Pair { first, second })
    }
  }

  pairs
}

// The teachers in a pair who would need goggles.
fn Lab.recruits(self, pair: Pair) -> List<Seat> {
  [pair.first, pair.second].filter(seat => not @roll.is_pupil(seat) and not @drafted.has(seat))
}

pub fn Lab.has_goggles_for(self, pair: Pair) -> Bool {
  @drafted.size + @recruits(pair).size <= @roll.goggles
}

// The goggles that this body would take if it swapped now.
spec fn Lab.goggles_needed(self, seat: Seat) -> Int {
  if seat < @roll.pupils.size or any pair in @swaps { pair.has(seat) } { 0 } else { 1 }
}

// The whole rule for whether the machine takes a pair.
pub spec fn Lab.allows(self, pair: Pair) -> Bool {
  (a, b) = (@words[pair.first], @words[pair.second])
  pair.second >= @roll.pupils.size
    and not @swaps.has(pair)
    and @drafted.size + @goggles_needed(pair.first) + @goggles_needed(pair.second) <= @roll.goggles
    and vowels_of(a) != vowels_of(b)
    and exchange(a, b) is some((new_a, new_b))
    and is_listed(new_a)
    and is_listed(new_b)
}

// What the pair would answer to after a swap. It fails with the reason if they can't have one.
pub fn Lab.preview(self, pair: Pair) -> (Word, Word) {
  require pair.second < @words.size
  claim succeeds == @allows(pair)
  claim if succeeds {
    exchange(@words[pair.first], @words[pair.second]) == some(result)
  }

  if @roll.is_pupil(pair.second) { fail Refusal.both_pupils }
  if @swaps.has(pair) { fail Refusal.already_swapped }
  if not @has_goggles_for(pair) { fail Refusal.no_goggles }

  (a, b) = @words_of(pair)
  if vowels_of(a) == vowels_of(b) { fail Refusal.same_vowels }
  (new_a, new_b) = exchange(a, b) else fail Refusal.uneven
  if not is_listed(new_a) { fail Refusal.unlisted(new_a) }
  if not is_listed(new_b) { fail Refusal.unlisted(new_b) }
  (new_a, new_b)
}

pub fn Lab.swap(edit self, pair: Pair) {
  require pair.second < @words.size
  claim succeeds == old @allows(pair)
  claim if fails { identical(self, old self) }
  claim identical(@roll, old @roll)
  claim if succeeds {
    @swaps == old @swaps + [pair]
      and vowels_of(@words[pair.first]) == vowels_of(old @words[pair.second])
      and vowels_of(@words[pair.second]) == vowels_of(old @words[pair.first])
  }

  // Nobody who stands by is changed.
  claim every seat, word in old @words { pair.has(seat) or @words[seat] == word }

  (new_a, new_b) = @preview(pair)
  recruits = @recruits(pair)
  @words[pair.first] = new_a
  @words[pair.second] = new_b
  @swaps.push(pair)
  @drafted.extend(recruits)

  spec held = (old @words).map(word => vowels_of(word))
  prove @words.map(word => vowels_of(word)) == held.swapped(pair.first, pair.second)
  proof permutation_swapped(held, pair.first, pair.second)
  proof permutation_transitive(
    held.swapped(pair.first, pair.second),
    held,
    @roll.names().map(name => vowels_of(name)),
  )
}

// The lab after one more swap, if the machine takes it.
pub fn Lab.after_one(take self, pair: Pair) -> Lab? {
  claim (result is not none) == (pair.second < @words.size and @allows(pair))
  claim if result is some(lab) { identical(lab.roll, @roll) and lab.swaps == @swaps + [pair] }

  if pair.second >= @words.size { return none }
  var lab = self
  lab.swap(pair) catch _ { return none }
  lab
}

// What the machine makes of these swaps, if it takes every one.
pub spec fn Lab.replayed(self, route: [Pair]) -> Lab? {
  last = route.last() else return self
  (try @replayed(route[..route.size - 1])).after_one(last)
}

// Makes the swaps in turn. It's none if any is refused, or names a seat that isn't there.
pub fn Lab.after(self, route: [Pair]) -> Lab? {
  claim identical(result, @replayed(route))
  claim if result is some(lab) { identical(lab.roll, @roll) and lab.swaps == @swaps + route }

  var lab = self
  for at, pair in route {
    invariant identical(@replayed(route[..at]), some(lab))

    lab = try lab.after_one(pair)
  }

  lab
}

pub spec fn Lab.is_led_home_by(self, route: [Pair]) -> Bool {
  @replayed(route) is some(finished) and finished.words == @roll.names()
}

pub spec fn Lab.has_way_home(self) -> Bool {
  any route: List<Pair> { @is_led_home_by(route) }
}

// If the machine takes a whole route, it takes the start of it.
pub proof fn replays_as_far_as(lab: Lab, route: [Pair], count: Int) {
  require 0 <= count <= route.size and lab.replayed(route) is not none
  claim lab.replayed(route[..count]) is not none

  if count < route.size { replays_as_far_as(lab, route[..route.size - 1], count) }
}
