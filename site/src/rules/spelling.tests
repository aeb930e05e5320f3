test "BELL and PAT answer to BALL and PET" {
  expect exchange("BELL", "PAT") == some(("BALL", "PET"))
}

test "vowels keep their order, wherever they stand in the word" {
  expect exchange("BOAT", "MEET") == some(("BEET", "MOAT"))
  expect exchange("TUNA", "FEEL") == some(("TENE", "FUAL"))
  expect exchange("OVEN", "HAIR") == some(("AVIN", "HOER"))
}

expect vowels_of("ABCDEFGHIJKLMNOPQRSTUVWXYZ") == "AEIOU".bytes

test "Y stays where it is" { expect exchange("YAK", "TOY") == some(("YOK", "TAY")) }

test "words with different numbers of vowels can't swap" {
  expect exchange("BELL", "BOAT") is none
  expect exchange("BOAT", "BELL") is none
}

expect frame_of("BULLET") == "B_LL_T"
