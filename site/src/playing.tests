// Steps and questions that the page tests share.
import test_tabs { BrowserTab, css }

// Picks the bodies that answer to these words, one after another.
pub fn pick(tab: BrowserTab, words: Str) {
  for word in words.words() { tab.click(css(".body[aria-label$=' {word}']")) }
}

pub fn words(tab: BrowserTab) -> Text { tab.texts(css(".word")).join(" ") }

pub fn screen(tab: BrowserTab) -> Text { tab.texts(css(".screen")).join(" ") }

// How many are home, the swaps so far, and par.
pub fn counters(tab: BrowserTab) -> List<Text> { tab.texts(css(".counters dd")) }
