// A new class stays in the maker until it's kept or cleared.
import test_tabs { css, open_tab, wait }
import ./steps/classes { make_bells, tab_with_pets_kept }
import ./steps/in_class { words }
import ./steps/in_maker { ask, enter, in_form, keep_as }
import ./steps/in_timetable {
  delete_kept, edit_kept, go_to_maker, my_classes, open_class_1, open_kept,
}

with test_tabs

const bells_form = "Make a class: Bells BELL PAT BALL PET TEN"

test "a class that isn't kept yet is still in the maker after a look at another" {
  tab = open_tab("/?make")
  enter(tab, "Pupil 1", "cat")
  tab.click("Timetable")
  tab.click(css(".classes li:first-child a"))
  go_to_maker(tab)
  expect tab.value("Pupil 1") == "cat"
}

test "a new class stays, title and all, even if it has a kept class's words" {
  tab = tab_with_pets_kept()
  tab.type("Title", "Hats")
  open_class_1(tab)
  go_to_maker(tab)
  expect in_form(tab) == "Make a class: Hats CAT HOT COT HAT TAP"
}

test "a new class stays in the maker while another is edited and kept" {
  set_time_limit(120s)
  tab = tab_with_pets_kept()
  go_to_maker(tab)
  make_bells(tab)
  tab.click("Play")
  edit_kept(tab, 1)
  tab.back()
  tab.back()
  expect in_form(tab) == bells_form

  edit_kept(tab, 1)
  enter(tab, "Teacher 1", "BAG")
  _ = ask(tab)
  tab.click("Play")
  tab.click("Keep")
  go_to_maker(tab)
  expect in_form(tab) == bells_form and my_classes(tab) == ["Pets, par 2, 0 stars"]
  open_kept(tab, 1)
  expect words(tab) == "COT HAT BAG"
}

test "however an edit ends, a new class that was waiting is still there" {
  set_time_limit(120s)
  tab = tab_with_pets_kept()
  keep_as(tab, "Hats", "BAG")
  make_bells(tab)
  edit_kept(tab, 1)
  match each("deleted", "deleted elsewhere", "cleared", "merged", "given up", "gone back") {
    "deleted" => delete_kept(tab, 1)
    "deleted elsewhere" => delete_kept(open_tab("/"), 1)
    "cleared" => tab.double_click("Clear the form")
    "merged" => keep_as(tab, "Hats", "BAG")
    "given up" => go_to_maker(tab)
    else => tab.back()
  }

  wait(1s)
  expect in_form(tab) == bells_form and tab.is_enabled("Keep")
}

test "a class that's typed after deleting the one being edited is a new class, and stays" {
  set_time_limit(120s)
  tab = tab_with_pets_kept()
  edit_kept(tab, 1)
  delete_kept(tab, 1)
  expect in_form(tab) == "Make a class: Pets CAT HOT COT HAT TAP"
  make_bells(tab)
  tab.click("Play")
  go_to_maker(tab)
  expect in_form(tab) == bells_form
}

test "Make a class gives an empty form once the new class has been kept, from either button" {
  tab = open_tab("/?make")
  make_bells(tab)
  if each(false, true) { tab.click("Play") }
  tab.click("Keep")
  go_to_maker(tab)
  expect in_form(tab) == "Make a class: "
}
