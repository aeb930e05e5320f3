expect is_listed("BELL") and is_listed("BOLL")
expect not is_listed("BILT") and not is_listed("")
expect clue_of("BELL") == "Rings when the lesson ends"
expect clue_of("BOLL") is none
expect families.get("P_T") == some(["PAT", "PET", "PIT", "POT", "PUT"])

test "no word is in the list twice" {
  expect source.lines().count(line => not line.is_blank()) == clues.size
}

test "every word has others to turn into" {
  for _, family in families { expect family.size >= 3 }
}

test "a clue fits on a name tag, and doesn't give its word away" {
  for word, clue in clues {
    expect clue.size <= 32
    expect not clue.upper_ascii().words().list().has(word)
  }
}
