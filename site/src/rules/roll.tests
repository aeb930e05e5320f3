test "each pupil wakes with the vowels of their donor, and the teachers are untouched" {
  roll = Roll.of(["BELL", "PAT", "BUG"], [1, 2, 0], ["TEN"], 1) else panic("it's a fair accident")
  expect roll.names() == ["BELL", "PAT", "BUG", "TEN"]
  expect roll.first_words() == ["BALL", "PUT", "BEG", "TEN"]
  expect roll.is_pupil(2) and not roll.is_pupil(3)
}

test "an accident has to change every pupil" {
  expect Roll.of(["BELL", "PAT", "BUG"], [1, 0, 2], [], 0) is none
  expect Roll.of(["BELL", "PET"], [1, 0], [], 0) is none
}

test "an accident gives each pupil's vowels to just one other" {
  expect Roll.of(["BELL", "PAT", "BUG"], [1, 0, 0], [], 0) is none
  expect Roll.of(["BELL", "PAT"], [1], [], 0) is none
  expect Roll.of(["BELL", "PAT"], [1, 2], [], 0) is none
}

test "of all the ways to hand out three pupils' vowels, just the two fair ones are taken" {
  // Every vowel fits each of these, and there's no seat 3.
  donors: List<Seat> = [each(0..4), each(0..4), each(0..4)]
  woke_as = Roll.of(["BAG", "PET", "BILL"], donors, [], 0)?.first_words()
  match donors {
    [1, 2, 0] => expect woke_as == some(["BEG", "PIT", "BALL"])
    [2, 0, 1] => expect woke_as == some(["BIG", "PAT", "BELL"])
    else => expect woke_as is none
  }
}

test "every word on a roll is in the list" {
  expect Roll.of(["BELL", "CAT"], [1, 0], [], 0) is none
  expect Roll.of(["BELL", "CET"], [1, 0], [], 0) is none
  expect Roll.of(["BELL", "PAT"], [1, 0], ["XYZ"], 1) is none
}

expect Roll.of([], [], ["TEN"], 1) is none
expect Roll.of(["BELL", "PAT"], [1, 0], ["TEN", "BOG", "CUP", "HAT", "DIG"], 2) is none
