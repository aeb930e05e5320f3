import ./samples { designed }

test "a fair design gives its roll" {
  roll = designed("CAT HOT", "COT HAT", "BIG PUP", 2).roll() else panic("it's fair")
  expect roll.names() == ["CAT", "HOT", "BIG", "PUP"] and roll.goggles == 2
  expect roll.first_words() == ["COT", "HAT", "BIG", "PUP"]
}

// A name needs a clue, but what a pupil wakes as doesn't.
expect designed("BALL HOT", "BOLL HAT", "BIG", 1).roll() is not none

test "a design that breaks any one rule gives none" {
  unfair = each(
    designed("CAT HOT", "COT HAT", "ZEBRA", 1),
    designed("CAT HOT", "COT HAT", "BOLL", 1),
    designed("CAT HOT", "COT HAT", "big", 1),
    designed("CAT HOT", "COT HAT", "HUT", 1),
    designed("CAT HOT", "COT HAT", "BIG BAG", 1),
    designed("CAT HOT", "CAT HOT", "BIG", 1),
    designed("CAT HOT", "CUT HAT", "BIG", 1),
    designed("CAT HOT", "HOT CAT", "BIG", 1),
    designed("CAT BET", "CET BAT", "BIG", 1),
    designed("CAT HOT", "COT HAT", "BIG", 0),
    designed("CAT HOT", "COT HAT", "BIG", 2),
    designed("CAT HOT", "COT HAT", "BIG PUP TEN FAN", 4),
    designed("CAT HOT", "COT HAT", "BIG PUP TEN FAN RED", 1),
    designed("CAT HOT", "COT HAT", "", 0),
    designed("", "", "BIG", 1),
    designed("BAG BET PIT POP BULL MESS HAM", "BEG BIT POT PAP BELL MASS HUM", "FAN", 1),
  )
  expect unfair.roll() is none
}

// The letters add up, but vowels travel together and in order, so IO can't come back as OI.
expect designed("LION COAL", "LOAN COIL", "BIG", 1).roll() is none
