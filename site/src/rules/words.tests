import crc

expect is_listed("BELL") and is_listed("BOLL")
expect not is_listed("BILT") and not is_listed("")
expect clue_of("BELL") == "Rings when the lesson ends"
expect clue_of("BOLL") is none
expect families.get("P_T") == some(["PAT", "PET", "PIT", "POT", "PUT"])

test "no word is in the list twice" {
  expect source.lines().count(line => not line.is_blank()) == clues.size
}

test "every word has others to turn into" {
  for _, family in families { expect family.size >= 3 }
}

test "a clue fits on a name tag, and doesn't give its word away" {
  for word, clue in clues {
    expect clue.size <= 32
    expect not clue.upper_ascii().words().list().has(word)
  }
}

// A surprise class depends on every word, on their order, and on which have clues. Any one of those
// may matter to just a few seeds. So if this fails, shared links may have changed: see
// catalogue.tests. A clue can be reworded freely.
test "the list is the one that shared links were made from" {
  entries = clues.keys().map(word => if clue_of(word) is none { "({word})" } else { "{word}" })
  expect entries.size == 494 and crc.crc32(0, entries.join(" ")) == 866759269
}
