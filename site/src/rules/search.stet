// Looks for a shortest way home. It works on numbers in place of words, for speed, and its steps
// aren't proved. So every route is put through the real machine before anyone is given it.
import ./lab { Lab, Pair }
import ./spelling { respell, vowels_of }
import ./words { is_listed }

// Stands for the number of swaps from a dead end.
const endless = 1_000

// One answer may take this many positions. It's a count and not a time, so that a class that one
// device can check opens on every other. Lowering it would break links that people have shared.
pub const most_positions = 100_000

// The positions that are left for one answer, which may take several searches.
pub data Effort { left: Size = most_positions }

// The search gave up, so there may be a way home and there may not.
pub data TooTangled {}

// Each different set of vowels in the room has a number.
type Vowels = Int

data Position {
  held: List<Vowels>,
  // Bit i is set once the pair `Search.pairs[i]` has swapped.
  spent: Int,
  // Bit i is set if the body in seat i may go near the machine without new goggles.
  admitted: Int,
}

type Search {
  pairs: List<Pair>,
  pupil_count: Int,
  // The most bodies that can be admitted, counting the pupils.
  capacity: Int,
  own: List<Vowels>,
  // `fits[seat][vowels]` says whether those vowels make a word in that body.
  fits: List<List<Bool>>,
  // `partners[seat][vowels]` has the bits of the seat's pairs in which they fit the other body.
  partners: List<List<Int>>,
  // For each seat, the bits of all the pairs that it's in.
  pairs_of: List<Int>,
  // For a position that has been searched in vain, the fewest swaps that it might still need.
  learned: Map<Position, Int> = Map(),
  // The way home, which is gathered from its end.
  route: List<Pair> = [],
}

// It's none if there's no way home, and empty if everyone is home already. It may fail TooTangled.
pub fn shortest_way_home(lab: Lab) -> List<Pair>? {
  claim if succeeds and result is some(route) { lab.is_led_home_by(route) }

  var effort = Effort {}
  way_home_within(lab, edit effort)
}

pub fn way_home_within(lab: Lab, edit effort: Effort) -> List<Pair>? {
  claim if succeeds and result is some(route) { lab.is_led_home_by(route) }

  route = try propose_route(lab, edit effort)
  if lab.after(route) is some(finished) and finished.is_solved() { return route }
  panic("the search's route doesn't lead home")
}

fn propose_route(lab: Lab, edit effort: Effort) -> List<Pair>? {
  vowel_sets = Set.of(lab.words.map(word => vowels_of(word))).keys()
  var search = Search(lab, vowel_sets)
  start = search.position_of(lab, vowel_sets)

  var limit = 0
  while limit < endless {
    needed = search.explore(start, limit, edit effort)
    if needed <= limit { return search.route.reversed() }
    limit = needed
  }

  none
}

fn Search.new(lab: Lab, vowel_sets: [List<u8>]) -> Search {
  names = lab.roll.names()
  pairs = lab.pairs()
  fits = names.map(name => vowel_sets.map(v => respell(name, v) is some(word) and is_listed(word)))
  Search {
    pairs,
    pupil_count: lab.roll.pupils.size,
    capacity: lab.roll.pupils.size + lab.roll.goggles,
    own: names.map(name => number_of(name, vowel_sets)),
    fits,
    partners: List.filled_by(names.size, seat => List.filled_by(vowel_sets.size, vowels => {
      bits(pairs.size, i => pairs[i].has(seat) and fits[pairs[i].other_than(seat)][vowels])
    })),
    pairs_of: List.filled_by(names.size, seat => bits(pairs.size, i => pairs[i].has(seat))),
  }
}

fn Search.position_of(self, lab: Lab, vowel_sets: [List<u8>]) -> Position {
  Position {
    held: lab.words.map(word => number_of(word, vowel_sets)),
    spent: bits(@pairs.size, i => lab.swaps.has(@pairs[i])),
    admitted: bits(lab.words.size, seat => lab.roll.is_pupil(seat) or lab.drafted.has(seat)),
  }
}

// Returns how many swaps the position needs at least. If that's within the limit then it's exact,
// and `route` has them.
fn Search.explore(edit self, position: Position, limit: Int, edit effort: Effort) -> Int {
  if position.held == @own { return 0 }
  estimate = @estimate(position)
  if estimate > limit { return estimate }
  if @learned.get(position) is some(known) and known > limit { return known }
  if effort.left == 0 { fail TooTangled {} }
  effort.left -= 1

  var fewest = endless
  for index in 0..@pairs.size {
    next = @step(position, index) else continue
    needed = 1 + @explore(next, limit - 1, edit effort)
    if needed <= limit {
      @route.push(@pairs[index])
      return needed
    }

    fewest = min(fewest, needed)
  }

  @learned[position] = fewest
  fewest
}

// A body that isn't home has to pass on the vowels that it holds, and be handed its own. That takes
// two swaps unless they both fit one partner. A swap has two bodies in it, and at most one pupil.
fn Search.estimate(self, position: Position) -> Int {
  closed = position.spent | @pairs_without_goggles(position)
  var turns = 0, pupils_turns = 0
  for seat, vowels in position.held {
    if vowels == @own[seat] { continue }
    takers = @partners[seat][vowels] & ~closed
    givers = @partners[seat][@own[seat]] & ~closed
    if takers == 0 or givers == 0 { return endless }
    needed = if (takers & givers) == 0 { 2 } else { 1 }
    turns += needed
    if seat < @pupil_count { pupils_turns += needed }
  }

  max(pupils_turns, turns.ceil_div(2))
}

// Once the goggles have run out, these are the pairs of the teachers who got none.
fn Search.pairs_without_goggles(self, position: Position) -> Int {
  if position.admitted.count_ones() < @capacity { return 0 }
  var mask = 0
  for seat in @pupil_count..@own.size {
    if (position.admitted & (1 << seat)) == 0 { mask |= @pairs_of[seat] }
  }

  mask
}

// The position after the pair at this index has swapped, if the machine would take them.
fn Search.step(self, position: Position, index: Int) -> Position? {
  if (position.spent & (1 << index)) != 0 { return none }
  (a, b) = (@pairs[index].first, @pairs[index].second)
  if position.held[a] == position.held[b] { return none }
  if not @fits[a][position.held[b]] or not @fits[b][position.held[a]] { return none }
  admitted = position.admitted | (1 << a) | (1 << b)
  if admitted.count_ones() > @capacity { return none }

  var held = position.held
  held.swap(a, b)
  Position { held, spent: position.spent | (1 << index), admitted }
}

fn number_of(word: Str, vowel_sets: [List<u8>]) -> Vowels {
  vowel_sets.find(vowels_of(word)) else panic("a swap never loses anyone's vowels")
}

pub fn bits(count: Int, is_set: fn(Size) -> Bool) -> Int {
  var mask = 0
  for i in 0..count {
    if is_set(i) { mask |= 1 << i }
  }

  mask
}
