// Tries every order of swaps on the real machine, for the tests of the search and of help. It must
// share nothing with search.stet.
import ./lab { Lab, Pair }
import ./spelling { Word }

// What the machine allows next depends on which pairs have swapped, and not on their order.
data Position { words: List<Word>, spent: List<Pair> }

pub type Survey {
  // One lab for each position that can be reached.
  pub readonly labs: List<Lab> = [],
  fewest: Map<Position, Int?> = Map(),
}

pub fn Survey.new(start: Lab) -> Survey {
  var survey = Survey {}
  _ = survey.visit(start)
  survey
}

// The fewest swaps that get everyone home from here. It's none at a dead end.
pub fn Survey.fewest_from(self, lab: Lab) -> Int? {
  @fewest.get(position_of(lab)) else panic("that lab can't be reached")
}

fn Survey.visit(edit self, lab: Lab) -> Int? {
  position = position_of(lab)
  if @fewest.get(position) is some(known) { return known }

  var counts = List<Int>()
  if lab.is_solved() { counts.push(0) }
  for first in 0..lab.words.size {
    for second in first + 1..lab.words.size {
      pair = Pair { first, second }
      _ = lab.preview(pair) catch _ { continue }
      next = lab.after([pair]) else panic("the preview allowed it")
      if @visit(next) is some(count) { counts.push(count + 1) }
    }
  }

  @labs.push(copy lab)
  @fewest[position] = counts.min()
  counts.min()
}

fn position_of(lab: Lab) -> Position {
  Position { words: lab.words, spent: lab.swaps.sorted_by(pair => (pair.first, pair.second)) }
}
