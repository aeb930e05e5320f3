// Steps and questions that the page tests share.
import test_tabs { BrowserTab, css, wait }
import ./rules/catalogue { ClassId }
import ./rules/design { Design }
import ./rules/home_made { HomeMade }

// Picks the bodies that answer to these words, one after another.
pub fn pick(tab: BrowserTab, words: Str) {
  for word in words.words() { tab.click(css(".body[aria-label$=' {word}']")) }
}

pub fn words(tab: BrowserTab) -> Text { tab.texts(css(".word")).join(" ") }

pub fn screen(tab: BrowserTab) -> Text { tab.texts(css(".screen")).join(" ") }

pub fn tape(tab: BrowserTab) -> List<Text> { tab.texts(css(".tape .swap")) }

// The swaps on the tape are numbered from 1.
pub fn cross_out(tab: BrowserTab, number: Int) {
  tab.click(css(".tape li:nth-child({number}) button"))
}

// How many are home, the swaps so far, and par.
pub fn counters(tab: BrowserTab) -> List<Text> { tab.texts(css(".counters dd")) }

pub fn link_to(design: Design, title: Str = "") -> Text {
  "/?class={ClassId.made(HomeMade { design, title }).code()}"
}

// The address that the page has copied, without its site.
pub fn copied_link(tab: BrowserTab) -> Text {
  link = tab.copied() else panic("nothing was copied")
  expect link.starts_with("http")
  "/?{link.cut('?').1 else panic("it has no query")}"
}

// It goes by the page's own link, since `visit` would reload it.
pub fn open_class_1(tab: BrowserTab) {
  tab.click("Timetable")
  tab.click(css(".classes li:first-child a"))
}

pub fn go_to_maker(tab: BrowserTab) {
  tab.click("Timetable")
  tab.click("Make a class")
}

// Fills in the maker, adding any rows that it needs.
pub fn fill(tab: BrowserTab, names: Str, woke_as: Str, teachers: Str, goggles: Int = 1) {
  wakings = woke_as.words().list()
  for at, name in names.words().list() {
    if tab.count(css(".pupil")) <= at { tab.click("Add a pupil") }
    enter(tab, "Pupil {at + 1}", name)
    enter(tab, "Pupil {at + 1} wakes as", wakings[at])
  }

  for at, name in teachers.words().list() {
    if tab.count(css(".teacher")) <= at { tab.click("Add a teacher") }
    enter(tab, "Teacher {at + 1}", name)
  }

  tab.type("Pairs of goggles", "{goggles}")
}

// The suggestions are put away, since they cover what's below.
pub fn enter(tab: BrowserTab, field: Str, word: Str) {
  tab.type(field, word)
  tab.press("escape")
}

// Presses a button in the maker, and gives what it then says.
pub fn ask(tab: BrowserTab, button: Str = "Check") -> Text {
  tab.click(button)
  wait(1s)
  tab.texts(css(".verdict")).join(" ")
}
