// Steps and questions that the page tests share.
import test_tabs { BrowserTab, css }
import ./rules/catalogue { ClassId }
import ./rules/design { Design }
import ./rules/home_made { HomeMade }

// Picks the bodies that answer to these words, one after another.
pub fn pick(tab: BrowserTab, words: Str) {
  for word in words.words() { tab.click(css(".body[aria-label$=' {word}']")) }
}

pub fn words(tab: BrowserTab) -> Text { tab.texts(css(".word")).join(" ") }

pub fn screen(tab: BrowserTab) -> Text { tab.texts(css(".screen")).join(" ") }

// How many are home, the swaps so far, and par.
pub fn counters(tab: BrowserTab) -> List<Text> { tab.texts(css(".counters dd")) }

pub fn link_to(design: Design, title: Str = "") -> Text {
  "/?class={ClassId.made(HomeMade { design, title }).code()}"
}

// The address that the page has copied, without its site.
pub fn copied_link(tab: BrowserTab) -> Text {
  link = tab.copied() else panic("nothing was copied")
  expect link.starts_with("http")
  "/?{link.cut('?').1 else panic("it has no query")}"
}
