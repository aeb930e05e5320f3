import json
import test_tabs { BrowserTab, css, open_tab, wait }
import ./rules/samples { designed }
import ./rules/shelf { Kept, Shelf }
import ./rules/words as word_list
import ./steps/classes {
  bells_link, bells_way_home, boats_link, copied_link, make_bells, pups_link, pups_way_home,
  tab_with_pets_kept,
}
import ./steps/in_class {
  close_report, counters, cross_out, follow_hint, pick, screen, tape, words,
}
import ./steps/in_maker { ask, enter, fill, in_form, keep_as }
import ./steps/in_timetable {
  delete_kept, edit_kept, go_to_maker, my_classes, open_class_1, open_kept,
}

with test_tabs

test "a kept class is listed with its best stars, which aren't among the 36" {
  set_time_limit(120s)
  tab = open_tab(pups_link())
  expect my_classes(tab).is_empty()
  tab.click("Keep")
  expect my_classes(tab) == ["Pups, par 5, 0 stars"]
  pick(tab, pups_way_home)
  tab.visit("/?class=1")
  expect my_classes(tab) == ["Pups, par 5, 3 stars"]
  tab.click("Timetable")
  expect tab.is_visible("0 of 36 stars") and tab.count(css(".kept .class-photo .face")) == 4
  expect tab.is_visible("Edit Pups")
  tab.click(css(".kept a"))
  expect tab.address() == pups_link() and words(tab) == "COT HAT BIG PUP"
}

test "keeping a class in the middle of a game keeps the game, its help and its stars" {
  set_time_limit(120s)
  tab = open_tab(pups_link())
  tab.click("Hint")
  pick(tab, "COT PUP HAT BIG")
  keeps_early = each(true, false)
  if keeps_early {
    tab.click("Keep")
    tab.reload()
  }

  pick(tab, "CUT BAG HIT POP BUG PIP")
  if not keeps_early { tab.click("Keep") }
  expect words(tab) == "CAT HOT BIG PUP"
  tab.reload()
  expect my_classes(tab) == ["Pups, par 5, 2 stars"] and words(tab) == "COT HAT BIG PUP"
}

test "a crossing out that gets everyone home finishes the class, with par judged on what's left" {
  set_time_limit(120s)
  tab = open_tab("/?make")
  fill(tab, "CAT HOT", "COT HAT", "BAG PIN PUP", goggles: 3)
  tab.type("Title", "Pets")
  _ = ask(tab)
  tab.click("Keep")
  tab.click("Play")
  pick(tab, "PIN PUP COT BAG HAT BOG")
  expect tab.count(css(".tape button")) == 3
  cross_out(tab, 1)
  expect words(tab) == "CAT HOT BAG PIN PUP" and counters(tab) == ["5/5", "2", "2"]
  expect screen(tab)
    == "I've crossed out the swap of PIN and PUP. Everyone is back in the right body!"
  expect tape(tab).size == 2 and tab.count(css(".tape button")) == 0
  wait(2s)
  expect tab.is_visible("2 swaps, the fewest possible") and tab.count(css(".marks .earned")) == 3
  tab.click("Close")
  expect my_classes(tab) == ["Pets, par 2, 3 stars"]
}

test "an attempt at a kept class outlasts 41 surprise classes, and one that isn't kept doesn't" {
  set_time_limit(240s)
  tab = open_tab(boats_link())
  tab.click("Mute")
  tab.click("Keep")
  pick(tab, "COT BAG")
  tab.visit(pups_link())
  pick(tab, "COT PUP")
  for seed in 0..41 {
    tab.visit("/?class=infants-{seed}")
    follow_hint(tab)
  }

  tab.visit(boats_link())
  expect words(tab) == "CAT HAT BEAT MOAN BOG LOAD"
  tab.visit(pups_link())
  expect words(tab) == "COT HAT BIG PUP"
}

fn full_shelf() -> Text {
  var shelf = Shelf()
  for teacher in word_list.names[..20] {
    design = designed("CAT HOT", "COT HAT", "PAT {teacher}", 1)
    shelf.keep(design, Kept { title: teacher, par: 2 }, none)
  }

  json.encode(shelf)
}

test "a 21st class is refused, but can still be played and shared" {
  tab = open_tab("/?make")
  fill(tab, "CAT HOT", "COT HAT", "BAG")
  _ = ask(tab)

  // Another tab took the last places, and this one hasn't heard.
  tab.store(:local, "my-classes", full_shelf(), is_heard: false)
  tab.click("Keep")
  expect tab.is_visible("My classes is full, at 20. Delete one in the Timetable to make room.")
  expect tab.stored(:local, "my-classes") == full_shelf()
  tab.click("Copy link")
  tab.click("Play")
  expect tab.address() == copied_link(tab) and words(tab) == "COT HAT BAG"
  tab.reload()
  expect my_classes(tab).size == 20
}

test "tabs that keep and play at once lose nothing to each other" {
  set_time_limit(120s)
  (left, right, third) = (open_tab(pups_link()), open_tab(boats_link()), open_tab(pups_link()))
  pick(third, "COT PUP")
  left.click("Keep")
  right.click("Keep")
  pick(third, "HAT BIG")
  pick(right, "COT BAG")
  expect words(left) == "CUT HIT BAG POP"
  pick(left, "CUT BAG HIT POP BUG PIP")
  third.click("Keep")
  expect my_classes(right) == ["Pups, par 5, 3 stars", "Boats, par 4, 0 stars"]
  third.visit(boats_link())
  expect counters(third) == ["2/6", "1", "4"]
}

test "a page from before classes could be kept can't wipe them out" {
  tab = open_tab(boats_link())
  tab.click("Keep")
  pick(tab, "COT BAG")
  tab.store(:local, "progress", `{"best":{"1":3},"attempts":{}}`)
  tab.reload()
  expect my_classes(tab) == ["Boats, par 4, 0 stars"] and counters(tab)[1] == "1"
}

test "Keep doesn't say that it worked, or lose the attempt, when nothing can be saved" {
  tab = open_tab(boats_link())
  pick(tab, "COT BAG")
  expect tab.stored(:local, "my-classes") is none
  tab.set_storage_full(true)
  tab.click("Keep")
  expect tab.is_visible("Your changes couldn't be saved on this device.")
  expect tab.count(css(".toast")) == 0
  tab.reload()
  expect counters(tab)[1] == "1"
}

test "a new title keeps the stars, a new word doesn't, and the old link still opens the old class" {
  set_time_limit(120s)
  tab = open_tab(pups_link())
  tab.click("Keep")
  pick(tab, pups_way_home)
  edit_kept(tab, 1)
  expect tab.is_visible("Edit a class") and tab.is_visible("There's a way home. Par is 5.")
  tab.type("Title", "Hats")
  tab.click("Keep")
  expect my_classes(tab) == ["Hats, par 5, 3 stars"]

  if each(false, true) { edit_kept(tab, 1) }
  enter(tab, "Teacher 1", "BUG")
  expect ask(tab) == "There's a way home. Par is 4."
  tab.click("Keep")
  expect my_classes(tab) == ["Hats, par 4, 0 stars"]
  tab.visit(pups_link())
  expect words(tab) == "COT HAT BIG PUP" and tab.texts(css(".bar h2")) == ["Pups"]
}

test "an edited class replaces the old one even if it's tried first, and doesn't take its attempt" {
  set_time_limit(120s)
  tab = open_tab(pups_link())
  tab.click("Keep")
  pick(tab, "COT PUP")
  edit_kept(tab, 1)
  enter(tab, "Teacher 1", "BUG")
  _ = ask(tab)
  tab.click("Play")
  expect my_classes(tab) == ["Pups, par 5, 0 stars"]
  tab.click("Keep")
  expect my_classes(tab) == ["Pups, par 4, 0 stars"] and words(tab) == "COT HAT BUG PUP"
}

test "only the class that was opened with Edit is ever replaced" {
  set_time_limit(120s)
  tab = open_tab("/?make")
  fill(tab, "CAT HOT", "COT HAT", "BAG")
  keep_as(tab, "One", "BAG")
  keep_as(tab, "Two", "PAT")

  // Two turns into One, and what's kept after that is a class of its own.
  edit_kept(tab, 2)
  keep_as(tab, "One again", "BAG")
  keep_as(tab, "Three", "MASS")

  // An edit of Three that's given up has no hold on the next class.
  edit_kept(tab, 2)
  go_to_maker(tab)
  expect tab.value("Pupil 1") == ""
  fill(tab, "CAT HOT", "COT HAT", "TAP")
  keep_as(tab, "Four", "TAP")
  expect my_classes(tab).map(line => "{line.cut(',').0}") == ["One again", "Three", "Four"]
}

test "a class that isn't kept yet is still in the maker after a look at another" {
  tab = open_tab("/?make")
  enter(tab, "Pupil 1", "cat")
  tab.click("Timetable")
  tab.click(css(".classes li:first-child a"))
  go_to_maker(tab)
  expect tab.value("Pupil 1") == "cat"
}

test "Delete asks first, and takes just that class" {
  tab = open_tab(pups_link())
  tab.click("Keep")
  tab.visit(boats_link())
  tab.click("Keep")
  tab.click("Timetable")
  tab.click("Delete Pups")
  expect tab.is_visible("Delete “Pups”?")
  tab.click("Cancel")
  expect tab.texts(css(".kept strong")) == ["Pups", "Boats"]
  tab.click("Delete Pups")
  tab.click(css("dialog.confirm .danger"))
  tab.reload()
  expect my_classes(tab) == ["Boats, par 4, 0 stars"]
}

test "an edit that was left doesn't make Keep on another class delete the edited one" {
  set_time_limit(120s)
  tab = open_tab("/?make")
  fill(tab, "CAT HOT", "COT HAT", "TAP")
  keep_as(tab, "", "TAP")
  keep_as(tab, "", "BAG")
  tab.click("Play")
  pick(tab, "COT BAG HAT BOG")
  edit_kept(tab, 2)
  enter(tab, "Teacher 1", "TAP")
  open_class_1(tab)
  open_kept(tab, 1)
  expect words(tab) == "COT HAT TAP"
  tab.click("Keep")
  expect my_classes(tab) == ["Home-made class, par 2, 0 stars", "Home-made class, par 2, 3 stars"]
}

test "of the games at one class, only the one that an edit's Play opened replaces anything" {
  set_time_limit(120s)
  tab = open_tab("/?make")
  fill(tab, "CAT HOT", "COT HAT", "TAP")
  keep_as(tab, "Pets", "TAP")
  keep_as(tab, "Pets", "BAG")
  open_kept(tab, 1)
  try_second_as_first(tab)
  route = each("history", "My classes", "older trial", "the trial")
  match route {
    "history" => for _ in 0..2 { tab.back() }
    "My classes" => open_kept(tab, 1)
    "older trial" => {
      tab.reload()
      try_second_as_first(tab)
      for _ in 0..2 { tab.back() }
    }
    else => {
      open_class_1(tab)
      tab.back()
    }
  }

  expect words(tab) == "COT HAT TAP"
  tab.click("Keep")
  expect my_classes(tab).size == if route == "the trial" { 1 } else { 2 }
}

fn try_second_as_first(tab: BrowserTab) {
  edit_kept(tab, 2)
  enter(tab, "Teacher 1", "TAP")
  _ = ask(tab)
  tab.click("Play")
}

const bells_form = "Make a class: Bells BELL PAT BALL PET TEN"

test "a new class stays in the maker while another is edited and kept" {
  set_time_limit(120s)
  tab = tab_with_pets_kept()
  go_to_maker(tab)
  make_bells(tab)
  tab.click("Play")
  edit_kept(tab, 1)
  tab.back()
  tab.back()
  expect in_form(tab) == bells_form

  edit_kept(tab, 1)
  enter(tab, "Teacher 1", "BAG")
  _ = ask(tab)
  tab.click("Play")
  tab.click("Keep")
  go_to_maker(tab)
  expect in_form(tab) == bells_form and my_classes(tab) == ["Pets, par 2, 0 stars"]
  open_kept(tab, 1)
  expect words(tab) == "COT HAT BAG"
}

test "a class that's typed after deleting the one being edited is a new class, and stays" {
  set_time_limit(120s)
  tab = tab_with_pets_kept()
  edit_kept(tab, 1)
  delete_kept(tab, 1)
  expect in_form(tab) == "Make a class: Pets CAT HOT COT HAT TAP"
  make_bells(tab)
  tab.click("Play")
  go_to_maker(tab)
  expect in_form(tab) == bells_form
}

test "a new class stays, title and all, even if it has a kept class's words" {
  tab = tab_with_pets_kept()
  tab.type("Title", "Hats")
  open_class_1(tab)
  go_to_maker(tab)
  expect in_form(tab) == "Make a class: Hats CAT HOT COT HAT TAP"
}

test "however an edit ends, a new class that was waiting is still there" {
  set_time_limit(120s)
  tab = tab_with_pets_kept()
  keep_as(tab, "Hats", "BAG")
  make_bells(tab)
  edit_kept(tab, 1)
  match each("deleted", "deleted elsewhere", "cleared", "merged", "given up", "gone back") {
    "deleted" => delete_kept(tab, 1)
    "deleted elsewhere" => delete_kept(open_tab("/"), 1)
    "cleared" => tab.double_click("Clear the form")
    "merged" => keep_as(tab, "Hats", "BAG")
    "given up" => go_to_maker(tab)
    else => tab.back()
  }

  wait(1s)
  expect in_form(tab) == bells_form and tab.is_enabled("Keep")
}

test "Make a class gives an empty form once the new class has been kept, from either button" {
  tab = open_tab("/?make")
  make_bells(tab)
  if each(false, true) { tab.click("Play") }
  tab.click("Keep")
  go_to_maker(tab)
  expect in_form(tab) == "Make a class: "
}

test "after a reload, an edit's form is for a new class, and its trial is kept as a separate one" {
  set_time_limit(120s)
  tab = tab_with_pets_kept()
  edit_kept(tab, 1)
  enter(tab, "Teacher 1", "BAG")
  _ = ask(tab)
  tab.click("Play")
  tab.reload()
  tab.click("Keep")
  expect my_classes(tab).size == 2
  tab.back()
  expect in_form(tab) == "Make a class: "
  tab.reload()
  expect in_form(tab) == "Make a class: " and tab.address() == "/?make"
}

test "Keep in the maker gives the stars of a trial" {
  tab = open_tab("/?make")
  make_bells(tab)
  tab.click("Play")
  pick(tab, bells_way_home)
  tab.back()
  wait(1s)
  tab.click("Keep")
  expect my_classes(tab) == ["Bells, par 2, 3 stars"]
  tab.reload()
  expect my_classes(tab) == ["Bells, par 2, 3 stars"]
}

test "Keep gives the stars of a friend's class that was finished before a look at another" {
  tab = open_tab(bells_link())
  tab.click("Hint")
  pick(tab, bells_way_home)
  open_class_1(tab)
  tab.back()
  tab.click("Keep")
  expect my_classes(tab) == ["Bells, par 2, 2 stars"]
}

test "Keep gives the stars to a class that another tab kept first, and never lowers them" {
  set_time_limit(120s)
  (maker, second) = (open_tab("/?make"), open_tab(bells_link()))
  make_bells(maker)
  pick(second, bells_way_home)
  close_report(second)
  maker.click("Keep")
  second.click("Keep")
  expect my_classes(maker) == ["Bells, par 2, 3 stars"]
  maker.click("Keep")
  expect my_classes(second) == ["Bells, par 2, 3 stars"]
}

test "stars that were deleted with a class stay deleted, in whichever tab that was" {
  set_time_limit(120s)
  (tab, other) = (open_tab(bells_link()), open_tab("/"))
  keeps_first = each(false, true)
  if keeps_first { tab.click("Keep") }
  pick(tab, bells_way_home)
  close_report(tab)
  if not keeps_first { tab.click("Keep") }
  delete_kept(each(tab, other), 1)
  tab.click("Keep")
  expect my_classes(tab) == ["Bells, par 2, 0 stars"]
}

test "stars that My classes never had are deleted only by the tab that earned them" {
  set_time_limit(120s)
  (tab, other) = (open_tab(bells_link()), open_tab(bells_link()))
  pick(tab, bells_way_home)
  close_report(tab)
  other.click("Keep")
  (deleter, stars) = each((tab, 0), (other, 3))
  delete_kept(deleter, 1)
  tab.click("Keep")
  expect my_classes(tab) == ["Bells, par 2, {stars} stars"]
}

test "stars outlast a worse game, and a Keep that couldn't be saved" {
  set_time_limit(120s)
  tab = open_tab(bells_link())
  pick(tab, bells_way_home)
  tab.click("Restart")
  tab.click("Hint")
  pick(tab, bells_way_home)
  close_report(tab)
  tab.set_storage_full(true)
  tab.click("Keep")
  tab.set_storage_full(false)
  tab.click("Keep")
  tab.reload()
  expect my_classes(tab) == ["Bells, par 2, 3 stars"]
}
