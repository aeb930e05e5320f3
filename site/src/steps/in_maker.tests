// What the page tests do and read in the maker.
import test_tabs { BrowserTab, css, wait }

// Fills in the maker, adding any rows that it needs.
pub fn fill(tab: BrowserTab, names: Str, woke_as: Str, teachers: Str, goggles: Int = 1) {
  wakings = woke_as.words().list()
  for at, name in names.words().list() {
    if tab.count(css(".pupil")) <= at { tab.click("Add a pupil") }
    enter(tab, "Pupil {at + 1}", name)
    enter(tab, "Pupil {at + 1} wakes as", wakings[at])
  }

  for at, name in teachers.words().list() {
    if tab.count(css(".teacher")) <= at { tab.click("Add a teacher") }
    enter(tab, "Teacher {at + 1}", name)
  }

  tab.type("Pairs of goggles", "{goggles}")
}

// The suggestions are put away, since they cover what's below.
pub fn enter(tab: BrowserTab, field: Str, word: Str) {
  tab.type(field, word)
  tab.press("escape")
}

// Presses a button in the maker, and gives what it then says.
pub fn ask(tab: BrowserTab, button: Str = "Check") -> Text {
  tab.click(button)
  wait(1s)
  tab.texts(css(".verdict")).join(" ")
}

// Gives the class in the form this title and first teacher, and then checks it and keeps it.
pub fn keep_as(tab: BrowserTab, title: Str, teacher: Str) {
  tab.type("Title", title)
  enter(tab, "Teacher 1", teacher)
  _ = ask(tab)
  tab.click("Keep")
  let_toasts_go()
}

// A toast stays for up to five seconds, and could cover the next button that a test presses.
pub fn let_toasts_go() { wait(6s) }

// The form's heading, its title, its pupils, what they wake as, and its teacher.
pub fn in_form(tab: BrowserTab) -> Text {
  fields = ["Title", "Pupil 1", "Pupil 2", "Pupil 1 wakes as", "Pupil 2 wakes as", "Teacher 1"]
  filled = fields.map(field => tab.value(field)).filter(text => not text.is_empty())
  "{tab.texts(css(".bar h2")).join(" ")}: {filled.join(" ")}"
}
