// What the page tests do and read in a classroom.
import test_tabs { BrowserTab, css, wait }

// Picks the bodies that answer to these words, one after another.
pub fn pick(tab: BrowserTab, words: Str) {
  for word in words.words() { tab.click(css(".body[aria-label$=' {word}']")) }
}

// Presses Hint, and makes the swap that it lights up.
pub fn follow_hint(tab: BrowserTab) {
  tab.click("Hint")
  pick(tab, tab.texts(css(".is-hinted .word")).join(" "))
}

// The swaps on the tape are numbered from 1.
pub fn cross_out(tab: BrowserTab, number: Int) {
  tab.click(css(".tape li:nth-child({number}) button"))
}

// The report comes a moment after the last swap, and covers the classroom.
pub fn close_report(tab: BrowserTab) {
  wait(2s)
  tab.click("Close")
}

pub fn words(tab: BrowserTab) -> Text { tab.texts(css(".word")).join(" ") }

pub fn screen(tab: BrowserTab) -> Text { tab.texts(css(".screen")).join(" ") }

pub fn tape(tab: BrowserTab) -> List<Text> { tab.texts(css(".tape .swap")) }

// How many are home, the swaps so far, and par.
pub fn counters(tab: BrowserTab) -> List<Text> { tab.texts(css(".counters dd")) }

pub fn gold_button(tab: BrowserTab) -> Text { tab.texts(css(".help")).join(" ") }
