// A class that may be offered to the player. The page plays only Lessons.
import ./lab { Lab }
import ./roll { Roll }
import ./search

// It holds a finished game as its evidence. The machine takes each of its swaps in turn, from just
// after the accident, so they're a legal way home.
pub type Lesson { pub readonly finished: Lab }
  claim @finished.words == @finished.roll.names()
  claim Lab(@finished.roll).is_led_home_by(@finished.swaps)

// It's none unless a way home is found, and the machine then takes every step of it. It may fail
// TooTangled.
pub fn Lesson.of(roll: Roll) -> Lesson? {
  claim if succeeds and result is some(lesson) { lesson.roll() == roll }

  start = Lab(roll)
  Lesson { finished: try start.after(try search.shortest_way_home(start)) }
}

pub fn Lesson.roll(self) -> Roll { @finished.roll }

pub fn Lesson.start(self) -> Lab {
  claim identical(result.roll, @finished.roll) and result.swaps.is_empty()

  Lab(@finished.roll)
}

// The fewest swaps that get everyone home.
pub fn Lesson.par(self) -> Size { @finished.swaps.size }
