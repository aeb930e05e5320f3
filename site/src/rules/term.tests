import ./lab { Lab }
import ./samples { timetabled }
import ./words { clue_of }

// These were worked out by a separate program, which tried every order of swaps.
expect List.filled_by(class_count, index => timetabled(index + 1).par())
  == [2, 3, 5, 5, 6, 6, 6, 8, 8, 9, 9, 10]

test "everyone on the timetable has a clue, and consonants of their own" {
  for number in 1..=class_count {
    names = timetabled(number).roll().names()
    expect names.all(name => clue_of(name) is not none)
    expect Set.of(names.map(name => spelling.frame_of(name))).size == names.size
  }
}

test "the tip about the pantomime is true" {
  expect Lesson.of(
    Roll.of(["FAIR", "GROAN", "CHEER", "BEAST"], [3, 2, 0, 1], ["FOIL", "DOOR", "TOIL"], 2)
      else panic("it's on the timetable")
  ) is none
}

fn count_ways_home(lab: Lab, swaps_left: Int) -> Int {
  if lab.is_solved() { return 1 }
  if swaps_left == 0 { return 0 }
  lab.pairs().sum(pair => if lab.after([pair]) is some(next) {
    count_ways_home(next, swaps_left - 1)
  } else {
    0
  })
}

test "the tip about the final exam is true" {
  expect count_ways_home(timetabled(12).start(), 10) == 1
}
