import test_tabs { BrowserTab, css, open_blank_tab, open_tab, wait }
import ../rules/samples { designed }
import ../steps/classes { link_to }
import ../steps/in_class { counters, cross_out, pick, screen, tape, words }
import ../steps/in_maker { ask, fill }
import ../steps/in_timetable { my_classes }

with test_tabs

fn phone(address: Str, width: Int, height: Int) -> BrowserTab {
  tab = open_blank_tab()
  tab.add_touch_screen()
  tab.resize(width, height)
  tab.visit(address)
  tab
}

fn tap_cards(tab: BrowserTab, words: Str) {
  for word in words.words() { tab.tap(css(".body[aria-label$=' {word}']")) }
}

fn shows_answer(tab: BrowserTab, height: Int) -> Bool {
  box = tab.bounding_box(css(".screen"))
  box.y >= 0.0 and box.y + box.height <= F64(height)
}

fn press_by_keys(tab: BrowserTab, label: Str, step: Str) {
  for _ in 0..20 {
    if tab.is_focused(label) { return tab.press("enter") }
    tab.press(step)
  }

  panic("the keys don't reach {label}")
}

test "a swap that's crossed out goes, and the others make new words" {
  tab = open_tab("/?class=2")
  expect tab.count(css(".tape button")) == 0
  pick(tab, "DIG MOSS BOT MISS CHAMP MOSS")
  expect tab.texts(css(".tape button")) == ["Cross out", "Cross out", "Cross out"]
  tab.click("Cross out swap 2, BOT and MISS")
  expect tape(tab) == ["DIG MOSS → DOG MISS", "CHAMP MISS → CHIMP MASS"]
  expect words(tab) == "CHIMP DOG BOT CUT MASS" and counters(tab) == ["3/5", "2", "3"]
  expect screen(tab) == "I've crossed out the swap of BOT and MISS. Pick two to swap."
  expect tab.is_visible("Cross out swap 2, CHAMP and MISS")
  pick(tab, "BOT MASS")
  wait(2s)
  expect tab.count(css(".marks .earned")) == 3 and tab.count(css(".tape button")) == 0
}

test "a teacher whose only swap is crossed out hands back the goggles" {
  tab = open_tab("/?class=2")
  pick(tab, "CHAMP CUT")
  expect tab.is_visible("no goggles left")
  cross_out(tab, 1)
  expect words(tab) == "CHAMP DIG BOT CUT MOSS" and tab.is_visible("goggles for 1 more")
  expect tab.is_disabled("Undo") and tab.is_disabled("Redo")
  pick(tab, "DIG MOSS")
  expect tape(tab) == ["DIG MOSS → DOG MISS"]
}

test "a crossing out shows in another tab and after a reload, and Undo takes the last swap left" {
  set_time_limit(120s)
  (tab, other) = (open_tab("/?class=3"), open_tab("/?class=3"))
  pick(tab, "BEG MISS BIG FLOCK PAN MESS")
  cross_out(tab, 1)
  if each(false, true) { tab.reload() }
  for either in [tab, other] {
    expect tape(either) == ["BEG FLOCK → BOG FLECK", "PAN MISS → PIN MASS"]
    expect words(either) == "BOG PIN MASS FLECK"
  }

  tab.click("Undo")
  expect words(tab) == "BOG PAN MISS FLECK"
  tab.click("Redo")
  expect words(tab) == "BOG PIN MASS FLECK"
}

test "crossing out ends the pick and Redo, and earlier help still counts" {
  tab = open_tab("/?class=3")
  tab.click("Hint")
  pick(tab, "BEG MISS BIG FLOCK PAN MESS")
  tab.click("Undo")
  pick(tab, "PAN")
  cross_out(tab, 1)
  expect words(tab) == "BOG PAN MISS FLECK" and tab.is_disabled("Redo")
  expect tab.count(css("[aria-pressed=true].body")) == 0
  pick(tab, "PAN MISS BOG MASS PIN FLECK MOSS FLICK")
  wait(2s)
  expect tab.count(css(".marks .earned")) == 2 and tab.is_visible("The machine helped")
}

test "crossing out ends a hint" {
  tab = open_tab("/?class=3")
  pick(tab, "PAN MISS BEG FLOCK")
  tab.click("Hint")
  expect tab.count(css(".is-hinted")) == 2
  cross_out(tab, 1)
  expect tab.count(css(".is-hinted")) == 0
}

test "a crossing out that gets everyone home finishes the class, with par judged on what's left" {
  set_time_limit(120s)
  tab = open_tab("/?make")
  fill(tab, "CAT HOT", "COT HAT", "BAG PIN PUP", goggles: 3)
  tab.type("Title", "Pets")
  _ = ask(tab)
  tab.click("Keep")
  tab.click("Play")
  pick(tab, "PIN PUP COT BAG HAT BOG")
  expect tab.count(css(".tape button")) == 3
  cross_out(tab, 1)
  expect words(tab) == "CAT HOT BAG PIN PUP" and counters(tab) == ["5/5", "2", "2"]
  expect screen(tab)
    == "I've crossed out the swap of PIN and PUP. Everyone is back in the right body!"
  expect tape(tab).size == 2 and tab.count(css(".tape button")) == 0
  wait(2s)
  expect tab.is_visible("2 swaps, the fewest possible") and tab.count(css(".marks .earned")) == 3
  tab.click("Close")
  expect my_classes(tab) == ["Pets, par 2, 3 stars"]
}

test "the machine names the swap that was crossed out at a dead end too" {
  tab = open_tab("/?class=2")
  pick(tab, "BOT CUT CHAMP COT")
  cross_out(tab, 2)
  expect screen(tab)
    == "I've crossed out the swap of CHAMP and COT. "
      + "Dead end. BUT isn't home, and has nobody left to swap with."
}

test "the machine says why a swap can't be crossed out, and the attempt stays as it was" {
  (teachers, swaps, why) = each(
    (
      "BAG CUP",
      "PET BAG PAT CUP",
      "the one between PAT and CUP would make CEP, which isn't in my list of words.",
    ),
    (
      "TEN BIG",
      "PET BIG PIT TEN",
      "the one between PIT and TEN would change nothing, as they'd have the same vowels.",
    ),
    (
      "TEN BIG HOT",
      "BIG HOT BALL TEN PET TAN BELL BOG",
      "everyone would be home before the tape ends.",
    ),
  )

  tab = open_tab(link_to(designed("BELL PAT", "BALL PET", teachers, teachers.words().list().size)))
  pick(tab, swaps)
  before = (words(tab), tape(tab))
  cross_out(tab, 1)
  expect tab.texts(css(".screen.alarm")) == ["Refused. Without that swap, {why}"]
  expect (words(tab), tape(tab)) == before
  tab.reload()
  expect (words(tab), tape(tab)) == before
}

test "a swap can be crossed out by touch, with the phone either way up" {
  (width, height) = each((390, 800), (800, 380))
  tab = phone("/?class=2", width, height)
  tap_cards(tab, "DIG MOSS BOT MISS CHAMP MOSS")
  expect tab.bounding_boxes(css(".tape button")).all(box => min(box.width, box.height) >= 44.0)
  tab.tap("Cross out swap 2, BOT and MISS")
  expect words(tab) == "CHIMP DOG BOT CUT MASS" and shows_answer(tab, height)
  wait(1s)
  tap_cards(tab, "BOT MASS")
  wait(2s)
  expect tab.count(css(".marks .earned")) == 3
}

test "a long tape of long words fits a phone, and an answer from its far end is brought into view" {
  set_time_limit(120s)
  (width, height) = each((320, 640), (390, 800), (800, 380))
  tab = phone("/?class=8", width, height)
  tap_cards(tab, "JINGLE WANDER ROVER WINDER DINE WONDER MULE PATTER MALE WINDER DONE PUTTER")
  tap_cards(tab, "CURE POTTER")
  expect not tab.overflows_horizontally(css("html, .tape, .tape li"))
  tab.tap("Cross out swap 6, DONE and PUTTER")
  expect screen(tab).starts_with("Refused.") and shows_answer(tab, height)
  wait(1s)
  tab.tap("Cross out swap 7, CURE and POTTER")
  expect tape(tab).size == 6 and shows_answer(tab, height)
}

test "a swap can be crossed out by keyboard alone, and the focus stays on the tape" {
  set_time_limit(120s)
  tab = open_tab("/?class=2")
  for (pupil, teacher) in [("DIG", "MOSS"), ("BOT", "MISS"), ("CHAMP", "MOSS")] {
    press_by_keys(tab, "Pupil {pupil}", if pupil == "DIG" { "tab" } else { "shift+tab" })
    press_by_keys(tab, "Teacher {teacher}", "tab")
  }

  press_by_keys(tab, "Cross out swap 2, BOT and MISS", "tab")
  expect tab.is_focused(css(".tape"))

  // The next line doesn't take a key that was meant for the one that's gone.
  tab.press("enter")
  expect words(tab) == "CHIMP DOG BOT CUT MASS"
  press_by_keys(tab, "Pupil BOT", "shift+tab")
  press_by_keys(tab, "Teacher MASS", "tab")
  wait(2s)
  expect tab.count(css(".marks .earned")) == 3
}

test "a double click crosses out one swap, and doesn't press what moves into its place" {
  (width, height) = each((1280, 800), (800, 380))
  tab = open_tab("/?class=2")
  tab.resize(width, height)
  pick(tab, "DIG MOSS BOT MISS CHAMP MOSS")
  tab.double_click("Cross out swap 2, BOT and MISS")
  expect screen(tab) == "I've crossed out the swap of BOT and MISS. Pick two to swap."
  expect tape(tab) == ["DIG MOSS → DOG MISS", "CHAMP MISS → CHIMP MASS"]
}

test "the Rules tell of crossing out" {
  tab = open_tab("/")
  tab.click("Rules")
  expect tab.has_text(css("dialog"), "Cross out, on the tape, is free too.")
}
