// Links to home-made classes, and the few that the page tests use again and again. Each of those is
// named for its title.
import test_tabs { BrowserTab, open_tab }
import ../rules/catalogue { ClassId }
import ../rules/design { Design }
import ../rules/home_made { HomeMade }
import ../rules/samples { designed }
import ./in_maker { ask, fill, keep_as }

pub fn link_to(design: Design, title: Str = "") -> Text {
  "/?class={ClassId.made(HomeMade { design, title }).code()}"
}

// The address that the page has copied, without its site.
pub fn copied_link(tab: BrowserTab) -> Text {
  link = tab.copied() else panic("nothing was copied")
  expect link.starts_with("http")
  "/?{link.cut('?').1 else panic("it has no query")}"
}

pub fn pups_link() -> Text {
  link_to(designed("CAT HOT", "COT HAT", "BIG PUP", 2), title: "Pups")
}

pub const pups_way_home = "COT PUP HAT BIG CUT BAG HIT POP BUG PIP"

pub fn boats_link() -> Text {
  link_to(designed("CAT HOT BOAT MEAN", "COT HAT BEAT MOAN", "BAG LOAD", 2), title: "Boats")
}

pub fn bells_link() -> Text {
  link_to(designed("BELL PAT", "BALL PET", "TEN", 1), title: "Bells")
}

pub const bells_way_home = "BALL TEN TAN PET"

// Types Bells into the form that's open, and checks it.
pub fn make_bells(tab: BrowserTab) {
  fill(tab, "BELL PAT", "BALL PET", "TEN")
  tab.type("Title", "Bells")
  expect ask(tab) == "There's a way home. Par is 2."
}

// A new tab, in whose maker Pets has just been made and kept.
pub fn tab_with_pets_kept() -> BrowserTab {
  tab = open_tab("/?make")
  fill(tab, "CAT HOT", "COT HAT", "TAP")
  keep_as(tab, "Pets", "TAP")
  tab
}
