import ./samples { bell_and_pat }

test "a class with a way home is offered, from just after the accident" {
  lesson = Lesson.of(bell_and_pat(["TIN", "BOG"], 2)) else panic("two teachers are enough")
  expect lesson.par() == 5
  expect lesson.start().words == ["BALL", "PET", "TIN", "BOG"]
  expect lesson.start().swaps.is_empty()
}

test "a class with no way home isn't offered" {
  expect Lesson.of(bell_and_pat([], 0)) is none
  expect Lesson.of(bell_and_pat(["TIN"], 1)) is none

  // Neither teacher makes a word with an E.
  expect Lesson.of(bell_and_pat(["CUP", "DOG"], 2)) is none
}
