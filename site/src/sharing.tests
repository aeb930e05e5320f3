import test_tabs { css, open_tab, wait }
import ./rules/samples { designed }
import ./steps/classes { copied_link, link_to, pups_way_home }
import ./steps/in_class { counters, follow_hint, pick, screen, words }

with test_tabs

const title = "Tom & Jo's <b>#1</b> café"

// People will have shared links like this one, so it mustn't be updated to suit a change.
const shared_link = "/?class=made-gmwt_j5YGlRvbSAmIEpvJ3MgPGI-IzE8L2I-IGNhZsOpg4IOhYTB1aICrxTfMENDT1RDQ0FUQ0hBVENIT1QCYkNCSUdDUFVQBCP1og"

test "a link opens its class in a fresh browser, and it plays by the usual rules" {
  tab = open_tab(shared_link)
  tab.click("Copy link")
  link = copied_link(tab)
  expect link == shared_link and tab.is_visible("Link copied.")
  expect ["CAT", "HOT", "BIG", "PUP"].all(name => not link.upper_ascii().contains(name))

  friend = open_tab(link, browser: "friend")
  expect friend.texts(css(".bar h2")) == [title] and words(friend) == "COT HAT BIG PUP"
  pick(friend, pups_way_home)
  wait(2s)
  expect friend.count(css(".marks .earned")) == 3
  friend.click("Next class")
  expect friend.is_visible("0 of 36 stars") and not friend.is_visible("Class dismissed!")
}

test "the report doesn't cover the Timetable that Next has opened" {
  tab = open_tab(link_to(designed("CAT HOT", "COT HAT", "BAG", 1)))
  expect tab.texts(css(".bar h2")) == ["Home-made class"]
  pick(tab, "COT BAG BOG HAT")
  tab.click("Next")
  wait(2s)
  expect tab.texts(css("dialog h2")) == ["Timetable"]
}

test "a damaged link says so, and so does one forged for a class that can't be played" {
  link = each(
    shared_link[..60].text(),
    shared_link.replace("RvbS", "RvbT"),
    link_to(designed("CAT HOT", "COT HAT", "BIG", 1)),
    link_to(designed("CAT HOT", "CUT HAT", "BAG", 1)),
    link_to(designed("CAT HOT", "COT HAT", "BAG", 1), title: "x".repeat(31)),
    link_to(
      designed("BAG BET PIT POP BULL MESS", "BEG BIT POT PUP BELL MASS", "FAN PEN HEM FELL", 3)
    ),
    link_to(
      designed(
        "HEAD DUEL READ SEAT POOR CROOK",
        "HOOD DEAL ROOD SUET PEAR CREAK",
        "PEAL MEET FEET FOOL",
        3,
      )
    ),
  )
  tab = open_tab(link)
  expect tab.is_visible("The link is damaged, or its class isn't one that can be played.")
  expect tab.count(css(".body")) == 0
}

test "an attempt belongs to the class, whatever title its link has" {
  design = designed("CAT HOT", "COT HAT", "BIG PUP", 2)
  tab = open_tab(link_to(design, title: "One"))
  pick(tab, "COT PUP")
  tab.visit(link_to(design, title: "Two"))
  expect words(tab) == "CUT HAT BIG POP" and counters(tab) == ["1/4", "1", "5"]
}

test "Hint says when it's too tangled to tell, and offers a Rescue" {
  set_time_limit(120s)
  tab = open_tab(
    link_to(
      designed("BILL MOSS PECK POP TON BUT", "BOLL MISS POCK PEP TUN BOT", "BEG TACK PIN PIT", 3)
    )
  )
  pick(tab, "PEP PIT PIP BEG")
  tab.click("Hint")
  expect screen(tab).starts_with("It's too tangled for me to tell from here.")
  if each(false, true) { pick(tab, "BOLL") }
  tab.click("Rescue")
  expect words(tab) == "BOLL MISS POCK PIP TUN BOT BEG TACK PIN PET"
}

test "in a hard class, Rescue takes back only the swap that was a mistake" {
  set_time_limit(120s)
  design =
    designed("BIG PIP SANG BAD TILL HAT", "BAG PAP SING BID TALL HIT", "FULL STOCK FLECK RED", 3)
  tab = open_tab(link_to(design))
  pick(tab, "PAP STOCK BAG FULL SING STACK HIT FALL SANG FILL BID RED TALL RID HAT STICK")
  tab.click("Hint")
  expect screen(tab) == "There's no way home from here."
  tab.click("Rescue")
  expect screen(tab) == "I've turned the clock back 1 swap."
  expect words(tab) == "BUG POP SING BED TILL HAT FALL STICK FLECK RAD"
  for _ in 0..8 { follow_hint(tab) }
  expect screen(tab) == "Everyone is back in the right body!"
}
