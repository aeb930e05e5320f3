// My classes: keeping a class with its stars and its attempt, and deleting it.
import json
import test_tabs { css, open_tab, wait }
import ./rules/samples { designed }
import ./rules/shelf { Kept, Shelf }
import ./rules/words as word_list
import ./steps/classes {
  bells_link, bells_way_home, boats_link, copied_link, link_to, make_bells, pups_link,
  pups_way_home,
}
import ./steps/in_class { close_report, counters, pick, words }
import ./steps/in_maker { ask, fill }
import ./steps/in_timetable { delete_kept, my_classes, open_class_1 }

with test_tabs

fn full_shelf() -> Text {
  var shelf = Shelf()
  for teacher in word_list.names[..20] {
    design = designed("CAT HOT", "COT HAT", "PAT {teacher}", 1)
    shelf.keep(design, Kept { title: teacher, par: 2 }, none)
  }

  json.encode(shelf)
}

test "a kept class is listed with its best stars, which aren't among the 36" {
  set_time_limit(120s)
  tab = open_tab(pups_link())
  expect my_classes(tab).is_empty()
  tab.click("Keep")
  expect my_classes(tab) == ["Pups, par 5, 0 stars"]
  pick(tab, pups_way_home)
  tab.visit("/?class=1")
  expect my_classes(tab) == ["Pups, par 5, 3 stars"]
  tab.click("Timetable")
  expect tab.is_visible("0 of 36 stars") and tab.count(css(".kept .class-photo .face")) == 4
  expect tab.is_visible("Edit Pups")
  tab.click(css(".kept a"))
  expect tab.address() == pups_link() and words(tab) == "COT HAT BIG PUP"
}

test "keeping a class in the middle of a game keeps the game, its help and its stars" {
  set_time_limit(120s)
  tab = open_tab(pups_link())
  tab.click("Hint")
  pick(tab, "COT PUP HAT BIG")
  keeps_early = each(true, false)
  if keeps_early {
    tab.click("Keep")
    tab.reload()
  }

  pick(tab, "CUT BAG HIT POP BUG PIP")
  if not keeps_early { tab.click("Keep") }
  expect words(tab) == "CAT HOT BIG PUP"
  tab.reload()
  expect my_classes(tab) == ["Pups, par 5, 2 stars"] and words(tab) == "COT HAT BIG PUP"
}

test "Keep in the maker gives the stars of a trial" {
  tab = open_tab("/?make")
  make_bells(tab)
  tab.click("Play")
  pick(tab, bells_way_home)
  tab.back()
  wait(1s)
  tab.click("Keep")
  expect my_classes(tab) == ["Bells, par 2, 3 stars"]
  tab.reload()
  expect my_classes(tab) == ["Bells, par 2, 3 stars"]
}

test "Keep gives the stars of a friend's class that was finished before a look at another" {
  tab = open_tab(bells_link())
  tab.click("Hint")
  pick(tab, bells_way_home)
  open_class_1(tab)
  tab.back()
  tab.click("Keep")
  expect my_classes(tab) == ["Bells, par 2, 2 stars"]
}

test "stars outlast a worse game, and a Keep that couldn't be saved" {
  set_time_limit(120s)
  tab = open_tab(bells_link())
  pick(tab, bells_way_home)
  tab.click("Restart")
  tab.click("Hint")
  pick(tab, bells_way_home)
  close_report(tab)
  tab.set_storage_full(true)
  tab.click("Keep")
  tab.set_storage_full(false)
  tab.click("Keep")
  tab.reload()
  expect my_classes(tab) == ["Bells, par 2, 3 stars"]
}

test "a 21st class is refused, but can still be played and shared" {
  tab = open_tab("/?make")
  fill(tab, "CAT HOT", "COT HAT", "BAG")
  _ = ask(tab)

  // Another tab took the last places, and this one hasn't heard.
  tab.store(:local, "my-classes", full_shelf(), is_heard: false)
  tab.click("Keep")
  expect tab.is_visible("My classes is full, at 20. Delete one in the Timetable to make room.")
  expect tab.stored(:local, "my-classes") == full_shelf()
  tab.click("Copy link")
  tab.click("Play")
  expect tab.address() == copied_link(tab) and words(tab) == "COT HAT BAG"
  tab.reload()
  expect my_classes(tab).size == 20
}

test "Delete asks first, and takes just that class" {
  tab = open_tab(pups_link())
  tab.click("Keep")
  tab.visit(boats_link())
  tab.click("Keep")
  tab.click("Timetable")
  tab.click("Delete Pups")
  expect tab.is_visible("Delete “Pups”?")
  tab.click("Cancel")
  expect tab.texts(css(".kept strong")) == ["Pups", "Boats"]
  tab.click("Delete Pups")
  tab.click(css("dialog.confirm .danger"))
  tab.reload()
  expect my_classes(tab) == ["Boats, par 4, 0 stars"]
}

test "Delete takes a class's attempt and its help, so that its link starts afresh" {
  set_time_limit(120s)
  link = link_to(designed("CAT HOT", "COT HAT", "BAG", 1))
  tab = open_tab(link)
  tab.click("Hint")
  pick(tab, "COT BAG")
  tab.click("Keep")
  open_class_1(tab)
  delete_kept(tab, 1)
  tab.click("Timetable")
  expect tab.is_visible("None yet. Make a class, or open a friend's link, and press Keep.")
  tab.visit(link)
  expect words(tab) == "COT HAT BAG" and counters(tab)[1] == "0"
  pick(tab, "COT BAG HAT BOG")
  wait(2s)
  expect tab.count(css(".marks .earned")) == 3
}
