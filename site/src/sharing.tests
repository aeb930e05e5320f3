// Links to home-made classes.
import test_tabs { css, open_tab, wait }
import ./rules/samples { designed }
import ./steps/classes { copied_link, link_to, pups_way_home }
import ./steps/in_class { pick, words }

with test_tabs

const title = "Tom & Jo's <b>#1</b> café"

// People will have shared links like this one, so it mustn't be updated to suit a change.
const shared_link = "/?class=made-gmwt_j5YGlRvbSAmIEpvJ3MgPGI-IzE8L2I-IGNhZsOpg4IOhYTB1aICrxTfMENDT1RDQ0FUQ0hBVENIT1QCYkNCSUdDUFVQBCP1og"

test "a link opens its class in a fresh browser, and it plays by the usual rules" {
  tab = open_tab(shared_link)
  tab.click("Copy link")
  link = copied_link(tab)
  expect link == shared_link and tab.is_visible("Link copied.")
  expect ["CAT", "HOT", "BIG", "PUP"].all(name => not link.upper_ascii().contains(name))

  friend = open_tab(link, browser: "friend")
  expect friend.texts(css(".bar h2")) == [title] and words(friend) == "COT HAT BIG PUP"
  pick(friend, pups_way_home)
  wait(2s)
  expect friend.count(css(".marks .earned")) == 3
  friend.click("Next class")
  expect friend.is_visible("0 of 36 stars") and not friend.is_visible("Class dismissed!")
}

test "a damaged link says so, and so does one forged for a class that can't be played" {
  link = each(
    shared_link[..60].text(),
    shared_link.replace("RvbS", "RvbT"),
    link_to(designed("CAT HOT", "COT HAT", "BIG", 1)),
    link_to(designed("CAT HOT", "CUT HAT", "BAG", 1)),
    link_to(designed("CAT HOT", "COT HAT", "BAG", 1), title: "x".repeat(31)),
    link_to(
      designed("BAG BET PIT POP BULL MESS", "BEG BIT POT PUP BELL MASS", "FAN PEN HEM FELL", 3)
    ),
    link_to(
      designed(
        "HEAD DUEL READ SEAT POOR CROOK",
        "HOOD DEAL ROOD SUET PEAR CREAK",
        "PEAL MEET FEET FOOL",
        3,
      )
    ),
  )
  tab = open_tab(link)
  expect tab.is_visible("The link is damaged, or its class isn't one that can be played.")
  expect tab.count(css(".body")) == 0
}
