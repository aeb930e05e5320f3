// Editing a kept class: which Keep replaces it, and how the edit ends.
import test_tabs { BrowserTab, css, open_tab, wait }
import ./steps/classes { make_bells, pups_link, pups_way_home, tab_with_pets_kept }
import ./steps/in_class { pick, words }
import ./steps/in_maker { ask, enter, fill, in_form, keep_as }
import ./steps/in_timetable {
  delete_kept, edit_kept, go_to_maker, my_classes, open_class_1, open_kept,
}

with test_tabs

fn try_second_as_first(tab: BrowserTab) {
  edit_kept(tab, 2)
  enter(tab, "Teacher 1", "TAP")
  _ = ask(tab)
  tab.click("Play")
}

test "a new title keeps the stars, a new word doesn't, and the old link still opens the old class" {
  set_time_limit(120s)
  tab = open_tab(pups_link())
  tab.click("Keep")
  pick(tab, pups_way_home)
  edit_kept(tab, 1)
  expect tab.is_visible("Edit a class") and tab.is_visible("There's a way home. Par is 5.")
  tab.type("Title", "Hats")
  tab.click("Keep")
  expect my_classes(tab) == ["Hats, par 5, 3 stars"]

  if each(false, true) { edit_kept(tab, 1) }
  enter(tab, "Teacher 1", "BUG")
  expect ask(tab) == "There's a way home. Par is 4."
  tab.click("Keep")
  expect my_classes(tab) == ["Hats, par 4, 0 stars"]
  tab.visit(pups_link())
  expect words(tab) == "COT HAT BIG PUP" and tab.texts(css(".bar h2")) == ["Pups"]
}

test "an edited class replaces the old one even if it's tried first, and doesn't take its attempt" {
  set_time_limit(120s)
  tab = open_tab(pups_link())
  tab.click("Keep")
  pick(tab, "COT PUP")
  edit_kept(tab, 1)
  enter(tab, "Teacher 1", "BUG")
  _ = ask(tab)
  tab.click("Play")
  expect my_classes(tab) == ["Pups, par 5, 0 stars"]
  tab.click("Keep")
  expect my_classes(tab) == ["Pups, par 4, 0 stars"] and words(tab) == "COT HAT BUG PUP"
}

test "only the class that was opened with Edit is ever replaced" {
  set_time_limit(120s)
  tab = open_tab("/?make")
  fill(tab, "CAT HOT", "COT HAT", "BAG")
  keep_as(tab, "One", "BAG")
  keep_as(tab, "Two", "PAT")

  // Two turns into One, and what's kept after that is a class of its own.
  edit_kept(tab, 2)
  keep_as(tab, "One again", "BAG")
  keep_as(tab, "Three", "MASS")

  // An edit of Three that's given up has no hold on the next class.
  edit_kept(tab, 2)
  go_to_maker(tab)
  expect tab.value("Pupil 1") == ""
  fill(tab, "CAT HOT", "COT HAT", "TAP")
  keep_as(tab, "Four", "TAP")
  expect my_classes(tab).map(line => "{line.cut(',').0}") == ["One again", "Three", "Four"]
}

test "an edit that was left doesn't make Keep on another class delete the edited one" {
  set_time_limit(120s)
  tab = open_tab("/?make")
  fill(tab, "CAT HOT", "COT HAT", "TAP")
  keep_as(tab, "", "TAP")
  keep_as(tab, "", "BAG")
  tab.click("Play")
  pick(tab, "COT BAG HAT BOG")
  edit_kept(tab, 2)
  enter(tab, "Teacher 1", "TAP")
  open_class_1(tab)
  open_kept(tab, 1)
  expect words(tab) == "COT HAT TAP"
  tab.click("Keep")
  expect my_classes(tab) == ["Home-made class, par 2, 0 stars", "Home-made class, par 2, 3 stars"]
}

test "of the games at one class, only the one that an edit's Play opened replaces anything" {
  set_time_limit(120s)
  tab = open_tab("/?make")
  fill(tab, "CAT HOT", "COT HAT", "TAP")
  keep_as(tab, "Pets", "TAP")
  keep_as(tab, "Pets", "BAG")
  open_kept(tab, 1)
  try_second_as_first(tab)
  route = each("history", "My classes", "older trial", "the trial")
  match route {
    "history" => for _ in 0..2 { tab.back() }
    "My classes" => open_kept(tab, 1)
    "older trial" => {
      tab.reload()
      try_second_as_first(tab)
      for _ in 0..2 { tab.back() }
    }
    else => {
      open_class_1(tab)
      tab.back()
    }
  }

  expect words(tab) == "COT HAT TAP"
  tab.click("Keep")
  expect my_classes(tab).size == if route == "the trial" { 1 } else { 2 }
}

test "clearing an edit's form leaves the kept class alone, and what's kept next is another" {
  set_time_limit(120s)
  tab = tab_with_pets_kept()
  edit_kept(tab, 1)
  expect tab.texts(css(".editing")) == [
    "Keeping this replaces “Pets”. Unless only the title changes, its stars and attempt won't carry over.",
  ]
  tab.click("Clear the form")
  expect in_form(tab) == "Make a class: " and tab.count(css(".editing")) == 0
  make_bells(tab)
  tab.click("Keep")
  expect my_classes(tab) == ["Pets, par 2, 0 stars", "Bells, par 2, 0 stars"]
  tab.click("Timetable")
  expect tab.is_visible("My classes 2 of 20")
}

test "an edit whose class is deleted in another tab goes on as a new class" {
  set_time_limit(120s)
  tab = tab_with_pets_kept()
  edit_kept(tab, 1)
  enter(tab, "Teacher 1", "BAG")
  delete_kept(open_tab("/"), 1)
  expect in_form(tab) == "Make a class: Pets CAT HOT COT HAT BAG"
  _ = ask(tab)
  tab.click("Keep")
  expect my_classes(tab) == ["Pets, par 2, 0 stars"]
  open_kept(tab, 1)
  expect words(tab) == "COT HAT BAG"
}

test "Find teachers doesn't fill in the form that has taken its own form's place" {
  set_time_limit(120s)
  tab = tab_with_pets_kept()
  make_bells(tab)
  enter(tab, "Teacher 1", "")
  edit_kept(tab, 1)
  tab.click("Find teachers")
  tab.back()
  wait(1s)
  expect in_form(tab) == "Make a class: Bells BELL PAT BALL PET"
}

test "after a reload, an edit's form is for a new class, and its trial is kept as a separate one" {
  set_time_limit(120s)
  tab = tab_with_pets_kept()
  edit_kept(tab, 1)
  enter(tab, "Teacher 1", "BAG")
  _ = ask(tab)
  tab.click("Play")
  tab.reload()
  tab.click("Keep")
  expect my_classes(tab).size == 2
  tab.back()
  expect in_form(tab) == "Make a class: "
  tab.reload()
  expect in_form(tab) == "Make a class: " and tab.address() == "/?make"
}
