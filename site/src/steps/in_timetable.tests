// What the page tests do and read in the Timetable. These go by the page's own links, since `visit`
// would reload it. Kept classes go by their place in the list, from 1, since titles may be alike.
import test_tabs { BrowserTab, css, wait }

pub fn open_class_1(tab: BrowserTab) { choose(tab, css(".classes li:first-child a")) }

pub fn go_to_maker(tab: BrowserTab) { choose(tab, "Make a class") }

pub fn open_kept(tab: BrowserTab, number: Int) { choose(tab, css("{tile(number)} a")) }

// It waits for the form to check the class, which that does unasked.
pub fn edit_kept(tab: BrowserTab, number: Int) {
  choose(tab, css("{tile(number)} button", text: "Edit"))
  wait(1s)
}

pub fn delete_kept(tab: BrowserTab, number: Int) {
  choose(tab, css("{tile(number)} button", text: "Delete"))
  tab.click(css("dialog.confirm .danger"))
  tab.click("Close")
}

// Each kept class's title, par and stars.
pub fn my_classes(tab: BrowserTab) -> List<Text> {
  tab.click("Timetable")
  titles = tab.texts(css(".kept strong"))
  pars = tab.texts(css(".kept small"))
  listed = List.filled_by(titles.size, at => {
    "{titles[at]}, {pars[at]}, {tab.count(css("{tile(at + 1)} .earned"))} stars"
  })

  tab.click("Close")
  listed
}

fn choose(tab: BrowserTab, target: Str) {
  tab.click("Timetable")
  tab.click(target)
}

fn tile(number: Int) -> Text { ".kept li:nth-child({number})" }
