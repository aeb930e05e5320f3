import ./samples { bell_and_pat, pair }

test "an outlook is told from the side of whoever asks" {
  lab = Lab(bell_and_pat(["TIN", "CUP"], 2))
  expect outlook(lab, 0, 2) == :takes("BILL", "TAN")
  expect outlook(lab, 2, 0) == :takes("TAN", "BILL")
  expect outlook(lab, 1, 3) == :refuses(:unlisted("CEP"))
  expect outlook(lab, 1, 1) is none
}

test "only vowels that somebody has are said to fit" {
  lab = Lab(bell_and_pat(["TIN", "CUP"], 2))
  expect fitting_vowels(lab, 0) == ["A", "E", "I", "U"]
  expect fitting_vowels(lab, 3) == ["A", "U"]
}

test "a body remembers its partners, and may run out of them" {
  var lab = Lab(bell_and_pat(["TIN", "BOG"], 2))
  lab.swap(pair(0, 3))
  lab.swap(pair(0, 2))
  expect past_partners(lab, 0) == [3, 2] and past_partners(lab, 2) == [0]
  expect past_partners(lab, 1).is_empty()
  expect can_swap(lab, 1) and not can_swap(lab, 0)
}
