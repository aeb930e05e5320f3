import ./samples { bell_and_pat, pair }

test "a teacher carries vowels from one pupil to another" {
  var lab = Lab(bell_and_pat(["TEN"], 1))
  lab.swap(pair(2, 0))
  expect lab.words == ["BELL", "PET", "TAN"]
  expect lab.is_home(0) and not lab.is_home(1) and not lab.is_solved()
  lab.swap(pair(1, 2))
  expect lab.words == ["BELL", "PAT", "TEN"]
  expect lab.is_solved() and lab.drafted == [2]
}

test "the class isn't solved until the teachers are back too" {
  var lab = Lab(bell_and_pat(["TEN", "BAG"], 2))
  lab.swap(pair(0, 2))
  lab.swap(pair(1, 3))
  expect lab.words == ["BELL", "PAT", "TAN", "BEG"] and not lab.is_solved()
  lab.swap(pair(2, 3))
  expect lab.is_solved()
}

test "the accident counts, so pupils can't swap straight back" {
  expect Lab(bell_and_pat(["TEN"], 1)).preview(pair(0, 1)) fails Refusal.both_pupils
}

test "a pair is refused the second time, whoever is picked first" {
  var lab = Lab(bell_and_pat(["TEN"], 1))
  lab.swap(pair(0, 2))
  expect lab.preview(pair(0, 2)) fails Refusal.already_swapped
  expect lab.preview(pair(2, 0)) fails Refusal.already_swapped
}

test "both results have to be words" {
  lab = Lab(bell_and_pat(["CUP"], 1))
  expect lab.preview(pair(0, 2)) == ("BULL", "CAP")
  expect lab.preview(pair(1, 2)) fails Refusal.unlisted("CEP")

  cat = Lab(Roll.of(["CAT", "PUP"], [1, 0], ["TEN"], 1) else panic("it's a fair accident"))
  expect cat.preview(pair(0, 2)) fails Refusal.unlisted("CET")
}

test "each teacher takes one pair of goggles, and keeps it" {
  var lab = Lab(bell_and_pat(["TIN", "BOG"], 1))
  expect lab.preview(pair(2, 3)) fails Refusal.no_goggles
  lab.swap(pair(0, 2))
  expect lab.preview(pair(1, 3)) fails Refusal.no_goggles
  expect lab.preview(pair(1, 2)) == ("PAT", "TEN")
}

test "a swap that would change nothing, or has too few vowels, is refused" {
  lab = Lab(bell_and_pat(["TAN", "BOAT"], 2))
  expect lab.preview(pair(0, 2)) fails Refusal.same_vowels
  expect lab.preview(pair(0, 3)) fails Refusal.uneven
}

test "a route is followed only if every step is allowed" {
  lab = Lab(bell_and_pat(["TEN"], 1))
  expect lab.after([pair(0, 2), pair(1, 2)])?.words == some(["BELL", "PAT", "TEN"])
  expect lab.after([pair(0, 2), pair(0, 2)]) is none
  expect lab.after([pair(0, 3)]) is none
}
