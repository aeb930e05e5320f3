// A class that somebody made, with its title, and the code that carries it in a link.
import bytes { Bytes }
import codec
import crc
import unicode
import ./design { Design }
import ./lesson { Lesson }

pub const longest_title = 30

pub data HomeMade { design: Design, title: Text = "" }
pub HomeMade is Bytes

pub fn HomeMade.shown_title(self) -> Text {
  if unicode.trim(@title).is_empty() { "Home-made class" } else { @title }
}

// It's counted as a reader would, so a letter with an accent is one character, and so is an emoji.
pub fn HomeMade.title_length(self) -> Int { unicode.grapheme_count(@title) }

pub fn HomeMade.tidied(self) -> HomeMade { HomeMade { ..self, design: @design.tidied() } }

pub type Verdict = unfair | no_way_home | too_tangled | playable(Lesson)

// Every home-made class comes through here before it's played, from the form or from a link.
pub fn HomeMade.check(self) -> Verdict {
  claim if result is :playable(lesson) {
    @design.is_fair() and @design.describes(lesson.roll()) and @title_length() <= 30
  }

  if @title_length() > longest_title { return :unfair }
  roll = @design.roll() else return :unfair
  lesson = Lesson.of(roll) catch _ { return :too_tangled }
  :playable(lesson else return :no_way_home)
}

// It ends in a checksum, so that a damaged link doesn't open some other class.
pub fn HomeMade.code(self) -> Text {
  claim HomeMade.parse(result) == self

  var packed = bytes.encode(self)
  packed.put_be32(crc.crc32(0, packed))
  codec.base64_url(packed)
}

pub fn HomeMade.parse(code: Str) -> HomeMade? {
  packed = try codec.from_base64_exact(code, codec.base64_url_safe)
  if packed.size < 4 { return none }
  end = packed.size - 4
  if packed.be32(end) != crc.crc32(0, packed[..end]) { return none }
  bytes.try_decode<HomeMade>(packed[..end])
}
