// A class that somebody made, with its title, and the code that carries it in a link.
import bytes { Bytes }
import codec
import crc
import unicode
import ./design { Design, Verdict }

pub const longest_title = 30

pub data HomeMade { design: Design, title: Text = "" }
pub HomeMade is Bytes

pub fn HomeMade.shown_title(self) -> Text {
  if unicode.trim(@title).is_empty() { "Home-made class" } else { @title }
}

// It's counted as a reader would, so a letter with an accent is one character, and so is an emoji.
pub fn HomeMade.title_length(self) -> Int { unicode.grapheme_count(@title) }

pub fn HomeMade.has_long_title(self) -> Bool { @title_length() > longest_title }

pub fn HomeMade.tidied(self) -> HomeMade { HomeMade { ..self, design: @design.tidied() } }

// Every home-made class comes through here before it's played.
pub fn HomeMade.check(self) -> Verdict {
  claim if result is :playable(lesson) {
    @design.is_fair() and @design.describes(lesson.roll()) and @title_length() <= 30
  }

  if @has_long_title() { :unfair } else { @design.check() }
}

// A design that has been checked. Typing a title then needs no new search.
pub type Checked { design: Design, verdict: Verdict }
  claim @verdict == @design.check()

pub fn Checked.new(take design: Design) -> Checked {
  claim result.design == old design

  Checked { verdict: design.check(), design }
}

// It's none if the verdict is stale, since the class no longer has this design.
pub fn Checked.verdict_on(self, class: HomeMade) -> Verdict? {
  claim result == if class.design == @design { some(class.check()) } else { none }

  if class.design != @design { return none }
  if class.has_long_title() { :unfair } else { @verdict }
}

// It ends in a checksum, so that a damaged link doesn't open some other class.
pub fn HomeMade.code(self) -> Text {
  claim HomeMade.parse(result) == self

  var packed = bytes.encode(self)
  packed.put_be32(crc.crc32(0, packed))
  codec.base64_url(packed)
}

pub fn HomeMade.parse(code: Str) -> HomeMade? {
  packed = try codec.from_base64_exact(code, codec.base64_url_safe)
  if packed.size < 4 { return none }
  end = packed.size - 4
  if packed.be32(end) != crc.crc32(0, packed[..end]) { return none }
  bytes.try_decode<HomeMade>(packed[..end])
}
