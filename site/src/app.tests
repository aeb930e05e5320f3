// The page as a whole: its addresses, its keys, phones, and clicking at random.
import test_tabs { css, open_tab }
import ./rules/samples { designed }
import ./steps/classes { link_to, pups_link }
import ./steps/in_class { counters, pick, screen, words }
import ./steps/in_timetable { edit_kept }

with test_tabs

test "a link opens its class, and a bad link says so" {
  tab = open_tab("/?class=2")
  expect words(tab) == "CHAMP DIG BOT CUT MOSS"
  tab.visit("/?class=13")
  expect tab.is_visible("There's no such class.")
  tab.click("Back to the science room")
  expect words(tab) == "BALL PET TEN"
}

// The rules' tests run as native code, and a friend's browser runs JavaScript.
test "a surprise link opens the class that it always has" {
  tab = open_tab("/?class=juniors-4821")
  expect words(tab) == "RED HATCH FILL BOT BUD STUCK HUT HULL"
    and counters(tab) == ["4/8", "0", "7"]
  tab.visit("/?class=seniors-99999")
  expect words(tab) == "MOON BOUT LOAD BOAST BREAD DEER CREEK FAIL PEER"
}

test "the keys unpick, undo and redo, but not from behind a dialog" {
  tab = open_tab("/")
  pick(tab, "BALL TEN PET")
  tab.press("escape")
  expect screen(tab) == "Pick two to swap."
  tab.click("Rules")
  tab.press("ctrl+z")
  tab.click("Close")
  expect words(tab) == "BELL PET TAN"
  tab.reload()
  tab.press("ctrl+z")
  expect words(tab) == "BALL PET TEN"
  tab.press("ctrl+shift+z")
  expect words(tab) == "BELL PET TAN"
}

test "the largest classes fit a phone, with the machine always in view" {
  tab = open_tab("/?class={each(8, 12)}")
  tab.resize(360, 700)
  expect not tab.overflows_horizontally(css("html"))
  screen_box = tab.bounding_box(css(".screen"))
  expect screen_box.y + screen_box.height < 700.0
}

test "on a phone, either way up, every card and the machine are in view at once" {
  set_time_limit(120s)
  (width, height) = each((390, 800), (800, 380))
  tab = open_tab("/")
  tab.resize(width, height)
  for number in 1..=12 {
    tab.visit("/?class={number}")
    machine = tab.bounding_box(css(".cabinet"))
    cards = tab.bounding_boxes(css(".body"))
    expect not cards.any(card => card.overlaps(machine))
    expect (cards + [machine]).all(box => box.y + box.height <= F64(height))
    expect not tab.overflows_horizontally(css("html"))
  }
}

test "the maker, and a class with the widest title, fit a phone" {
  (width, height) = each((320, 640), (390, 800), (800, 380))
  tab = open_tab(link_to(designed("CAT HOT", "COT HAT", "BAG", 1), title: "W".repeat(30)))
  tab.resize(width, height)
  expect not tab.overflows_horizontally(css("html, .bar, .tools"))
  tab.click("Keep")
  tab.click("Timetable")
  expect not tab.overflows_horizontally(css("dialog, .kept a"))
  tab.click("Close")
  edit_kept(tab, 1)
  expect not tab.overflows_horizontally(css("html, form"))
  expect tab.bounding_boxes(css("form :is(input, select, button)")).all(box => box.height >= 44.0)
}

test "clicking at random never breaks the page" {
  set_time_limit(120s)
  open_tab("/?class={each("1", "5", "seniors-3")}").run_random_steps(60)
}

test "clicking at random never breaks the maker, or a home-made class" {
  set_time_limit(120s)
  tab = open_tab(pups_link())
  tab.click("Keep")
  if each(false, true) { edit_kept(tab, 1) }
  tab.run_random_steps(60)
}
