// A class that may be offered to the player. The page plays only Lessons.
import ./lab { Lab }
import ./roll { Roll }
import ./search

// It holds a finished game as its evidence. A Lab only ever changes by a swap that the machine
// allows, so the swaps in this one are a legal way home.
pub type Lesson { pub readonly finished: Lab }
  claim @finished.words == @finished.roll.names()

// It's none unless a way home is found, and the machine then takes every step of it.
pub fn Lesson.of(roll: Roll) -> Lesson? {
  claim if result is some(lesson) { lesson.roll() == roll }

  start = Lab(roll)
  finished = try start.after(try search.shortest_way_home(start))
  if finished.is_solved() { Lesson { finished } } else { none }
}

pub fn Lesson.roll(self) -> Roll { @finished.roll }

pub fn Lesson.start(self) -> Lab {
  claim identical(result.roll, @finished.roll) and result.swaps.is_empty()

  Lab(@finished.roll)
}

// The fewest swaps that get everyone home.
pub fn Lesson.par(self) -> Size { @finished.swaps.size }
