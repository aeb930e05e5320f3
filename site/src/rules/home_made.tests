import random
import ./samples { designed, random_design }

fn verdict(names: Str, woke_as: Str, teachers: Str, goggles: Size) -> Text {
  match (HomeMade { design: designed(names, woke_as, teachers, goggles) }).check() {
    :unfair => "unfair"
    :no_way_home => "no way home"
    :too_tangled => "too tangled"
    :playable(lesson) => "par {lesson.par()}"
  }
}

test verdict {
  "CAT HOT", "COT HAT", "BAG", 1                          => "par 2"
  "CAT HOT", "COT HAT", "BIG", 1                          => "no way home"
  "CAT HOT", "COT HAT", "BIG PUP", 1                      => "no way home"
  "CAT HOT", "COT HAT", "BIG PUP", 2                      => "par 5"
  "CAT HOT", "COT HAT", "BUG PUP", 2                      => "par 4"
  "CAT HOT", "CUT HAT", "BAG", 1                          => "unfair"
  "BOAT MEAN", "BEAT MOAN", "SOUP", 1                     => "no way home"
  "CAT HOT BOAT MEAN", "COT HAT BEAT MOAN", "BAG LOAD", 2 => "par 4"
  "BAG BET PIT POP BULL MESS", "BEG BIT POT PUP BELL MASS", "FAN PEN HEM FELL", 3 => "no way home"
  "HEAD DUEL READ SEAT POOR CROOK", "HOOD DEAL ROOD SUET PEAR CREAK", "PEAL MEET FEET FOOL", 3 => "too tangled"
}

fn titled(title: Str) -> HomeMade {
  HomeMade { design: designed("CAT HOT", "COT HAT", "BIG PUP", 2), title }
}

test "a title is shown as typed, unless it's blank" {
  expect titled(" a  B ").shown_title() == " a  B "
  expect titled(each("", "  ", "\u{3000}")).shown_title() == "Home-made class"
}

test "a title may have 30 characters, however many bytes they take" {
  character = each("x", "é", "e\u{301}", "👩‍🔬")
  expect titled(character.repeat(30)).check() is :playable(_)
  expect titled(character.repeat(31)).check() == :unfair
}

test "a code holds the whole class and its title" (seed: u32, title: Text) {
  var rng = random.new(seed)
  class = HomeMade { design: random_design(edit rng), title }
  expect HomeMade.parse(class.code()) == class
}

test "a code that's cut short, or has any one character changed, holds nothing" {
  code = titled("Tom & Jo's <b>#1</b> café").code()
  for at in 0..code.size {
    expect HomeMade.parse(code[..at]) is none
    for other in ["A", "q", "7", "-", "é", ""] {
      damaged = "{code[..at]}{other}{code[at + 1..]}"
      expect damaged == code or HomeMade.parse(damaged) is none
    }
  }
}

// Anyone can work out a checksum.
test "forged bytes never break the check" (at: u8, byte: u8) {
  var packed = bytes.encode(titled("x"))
  packed[Int(at) % packed.size] = byte
  packed.put_be32(crc.crc32(0, packed))
  class = HomeMade.parse(codec.base64_url(packed)) else return
  if class.check() is :playable(lesson) { expect lesson.finished.is_solved() }
}
