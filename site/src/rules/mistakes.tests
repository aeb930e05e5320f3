import random { Rng }
import ./samples { designed, random_design }

// Each mistake, after the word that it's shown beside.
fn listed(design: Design) -> List<(Text, Mistake)> {
  var found = List<(Text, Mistake)>()
  for seat, name in design.names() {
    if in_name(design, seat) is some(mistake) { found.push((name, mistake)) }
    pupil = design.pupils.get(seat) else continue
    if in_waking(design, seat) is some(mistake) { found.push((pupil.woke_as, mistake)) }
  }

  found
}

fn mistakes_in(names: Str, woke_as: Str, teachers: Str) -> List<(Text, Mistake)> {
  listed(designed(names, woke_as, teachers, 1))
}

test "each mistake has its own reason, beside its own word" {
  expect mistakes_in("CAT HOT", "COT HAT", "BAG").is_empty()
  expect mistakes_in("ZEBRA HOT", "COT HAT", "BAG") == [("ZEBRA", :unlisted)]
  expect mistakes_in("BOLL HAT", "BALL HOT", "BAG") == [("BOLL", :no_clue)]
  expect mistakes_in("BELL PAT", "BALL PET", "BULL") == [("BULL", :same_consonants("BELL"))]
  expect mistakes_in("CAT HOT", "CAT HAT", "BAG") == [("CAT", :unchanged)]
  expect mistakes_in("CAT HOT", "CUT HAT", "BAG") == [("CUT", :other_vowels("O", "U"))]
  expect mistakes_in("CAT HOT", "DOG HAT", "BAG") == [("DOG", :other_consonants("CAT"))]
  expect mistakes_in("CAT BET", "CET BAT", "BAG") == [("CET", :unlisted)]
  expect mistakes_in("CAFÉ HOT", "COT HÄT", "BAG")
    == [("CAFÉ", :unlisted), ("HÄT", :other_consonants("HOT"))]
  expect mistakes_in("CAT HOT", "- HAT", "-") == [("", :blank), ("", :blank)]
}

test "vowels are counted, and not just looked for" {
  expect mistakes_in("CAT BAG HOT", "COT BOG HAT", "PIN") == [("BOG", :other_vowels("A", "O"))]
  expect mistakes_in("LION COAL", "LOAN COIL", "PIN") == [("COIL", :other_vowels("IO", "OI"))]
}

// A slip puts in any listed word, one with the same consonants, or something that isn't a word.
fn slip(edit word: Text, edit rng: Rng) {
  choices: List<Text> = match rng.below(4) {
    0 => ["", "ZEBRA", "B_G", "é"]
    1 => words.names.map(name => "{name}")
    else => wakings_of(word).map(other => "{other}")
  }

  word = rng.choice(choices) else ""
}

test "a design is refused just when a mistake is shown" (seed: u32) {
  var rng = random.new(seed)
  var design = random_design(edit rng)
  expect design.roll() is not none
  for _ in 0..3 {
    expect (design.roll() is none) == not listed(design).is_empty()
    seat = rng.below(design.pupils.size)
    match rng.below(3) {
      0 => slip(edit design.pupils[seat].name, edit rng)
      1 => slip(edit design.pupils[seat].woke_as, edit rng)
      else => slip(edit design.teachers[0], edit rng)
    }
  }
}

test "goggles are refused just when they're called spare" {
  design = designed("CAT HOT", "COT HAT", each("BAG", "BAG PIN", "BAG PIN PUP"), each(1..=3))
  expect (design.roll() is none) == has_spare_goggles(design)
}

test "a name is suggested if it has a clue, and nobody else has its consonants" {
  design = designed("BELL BU", "- -", "BOL -", 1)
  expect names_to_offer(design, 0) == ["BELL"]
  expect names_to_offer(design, 1)[..5] == ["BUBBLE", "BUD", "BUG", "BULLET", "BUN"]
  expect names_to_offer(design, 2).is_empty() and names_to_offer(design, 3).is_empty()
}

expect wakings_to_offer(Sleeper { name: "CAT", woke_as: "CU" }) == ["CUT"]
expect wakings_to_offer(Sleeper { name: "CAT", woke_as: "DOG" }) == ["COT", "CUT"]
expect wakings_of("BELL") == ["BALL", "BILL", "BOLL", "BULL"] and wakings_of("BYLL").is_empty()
