import test_tabs { BrowserTab, css, open_tab, wait }
import ../steps/classes { copied_link }
import ../steps/in_class { counters, follow_hint, screen, words }
import ../steps/in_maker { ask, enter, fill }
import ../steps/in_timetable { go_to_maker }

with test_tabs

fn is_offered(tab: BrowserTab) -> List<Bool> {
  ["Play", "Keep", "Copy link"].map(button => tab.is_enabled(button))
}

fn marked(tab: BrowserTab) -> List<Text> {
  tab.texts(css(".mistake")).filter(text => not text.is_empty())
}

fn press_all(tab: BrowserTab, keys: Str) {
  for key in keys.words() { tab.press(key) }
}

test "a class can be played, kept or shared only while it has a par" {
  tab = open_tab("/")
  go_to_maker(tab)
  fill(tab, "cat hot", "COT Hat", "BAG")
  expect not is_offered(tab).has(true)
  expect ask(tab) == "There's a way home. Par is 2." and not is_offered(tab).has(false)
  enter(tab, "Teacher 1", "BIG")
  expect not is_offered(tab).has(true)
  expect ask(tab) == "There's no way home for this class." and not is_offered(tab).has(true)
}

test "a class is shared with its title, and Back returns to the form after a trial" {
  title = "Tom & Jo's <b>#1</b> café"
  tab = open_tab("/?make")
  fill(tab, "cat hot", "cot hat", "big pup")
  expect ask(tab) == "There's no way home for this class."
  tab.type("Pairs of goggles", "2")
  expect ask(tab) == "There's a way home. Par is 5."
  tab.type("Title", title)
  tab.click("Copy link")
  friend = open_tab(copied_link(tab), browser: "friend")
  expect friend.texts(css(".bar h2")) == [title] and words(friend) == "COT HAT BIG PUP"

  tab.click("Play")
  expect tab.address() == friend.address() and counters(tab) == ["2/4", "0", "5"]
  tab.back()
  expect tab.value("Title") == title and tab.value("Teacher 2") == "pup"
}

test "each mistake is explained beside its word, and nothing typed is lost" {
  set_time_limit(120s)
  (names, woke_as, teacher, field, reason) = each(
    ("ZEBRA HOT", "COT HAT", "BAG", "name-0", "ZEBRA isn't in the word list."),
    ("BOLL HAT", "BALL HOT", "BAG", "name-0", "BOLL has no clue, so it can't be a name."),
    ("BELL PAT", "BALL PET", "BULL", "name-2", "BULL has the same consonants as BELL."),
    ("CAT HOT", "CAT HAT", "BAG", "waking-0", "CAT has to wake as another word."),
    ("CAT HOT", "COT DOG", "BAG", "waking-1", "DOG doesn't have HOT's consonants."),
    (
      "CAT HOT",
      "CUT HAT",
      "BAG",
      "waking-0",
      "Between the pupils, an O is lost and a U is gained.",
    ),
  )
  tab = open_tab("/?make")
  fill(tab, names, woke_as, teacher)
  expect ask(tab) == "Put right what's marked, and check again." and not is_offered(tab).has(true)
  expect marked(tab) == [reason] and tab.texts(css("#{field} ~ .mistake")) == [reason]
  expect tab.is_focused(css("#{field}"))
  expect "{tab.value("Pupil 1")} {tab.value("Pupil 2")}" == names
  expect "{tab.value("Pupil 1 wakes as")} {tab.value("Pupil 2 wakes as")}" == woke_as
}

test "a word isn't marked while it could still be finished, until the class is checked" {
  tab = open_tab("/?make")
  enter(tab, "Pupil 1", "ca")
  enter(tab, "Pupil 2", "ze")
  expect marked(tab) == ["ZE isn't in the word list."]
  _ = ask(tab)
  expect marked(tab)[..2] == ["CA isn't in the word list.", "This needs a word."]

  // A new row starts blank, so that's no mistake yet.
  tab.click(each("Add a pupil", "Add a teacher"))
  expect marked(tab) == ["ZE isn't in the word list."]
}

test "too many goggles and too long a title are explained too" {
  tab = open_tab("/?make")
  fill(tab, "CAT HOT", "COT HAT", "BAG", goggles: 2)
  expect ask(tab) == "Put right what's marked, and check again."
  expect marked(tab) == ["There can't be more pairs of goggles than teachers."]
  tab.type("Pairs of goggles", "1")
  expect ask(tab) == "There's a way home. Par is 2."
  tab.type("Title", "x".repeat(31))
  expect marked(tab) == ["A title can have 30 characters, and this has 31."]
  expect not is_offered(tab).has(true)

  // A title that's put right needs no new check.
  expect ask(tab) == "Put right what's marked, and check again." and tab.is_focused("Title")
  tab.type("Title", "x".repeat(30))
  expect tab.is_visible("There's a way home. Par is 2.") and not is_offered(tab).has(false)
}

test "the largest class gets an answer, and rows can be taken out of it" {
  set_time_limit(120s)
  tab = open_tab("/?make")
  expect tab.is_disabled("Remove pupil 1") and tab.is_disabled("Remove teacher 1")
  fill(
    tab,
    "HEAD DUEL READ SEAT POOR CROOK",
    "HOOD DEAL ROOD SUET PEAR CREAK",
    "PEAL MEET FEET FOOL",
    3,
  )
  expect ask(tab) == "This class is too tangled to check." and not is_offered(tab).has(true)
  expect tab.is_disabled("Add a pupil") and tab.is_disabled("Add a teacher")

  tab.click("Remove pupil 2")
  expect tab.value("Pupil 2") == "READ" and tab.is_focused("Add a pupil")
  tab.click("Remove teacher 1")
  expect tab.value("Teacher 1") == "MEET" and tab.is_focused("Add a teacher")
  tab.click("Clear the form")
  expect tab.count(css(".pupil")) == 2 and tab.value("Pupil 1") == "" and marked(tab).is_empty()
}

test "Find teachers leaves the pupils alone, and gives a class that can be finished at par" {
  tab = open_tab("/?make")
  fill(tab, "boat mean", "beat moan", "SOUP")
  expect ask(tab) == "There's no way home for this class."
  expect ask(tab, "Find teachers") == "There's a way home. Par is 2."
  expect tab.value("Pupil 1") == "boat" and tab.value("Pupil 2 wakes as") == "moan"
  teacher = tab.value("Teacher 1")
  tab.click("Play")
  expect words(tab) == "BEAT MOAN {teacher}"
  for _ in 0..2 { follow_hint(tab) }
  expect screen(tab) == "Everyone is back in the right body!"
}

test "Find teachers changes nothing if it finds none, or if the pupils need putting right" {
  tab = open_tab("/?make")
  fill(tab, "MODEL DEAR", "MEDAL DOER", "SOUP BAG", goggles: 2)
  expect ask(tab, "Find teachers")
    == "I found no teachers for these pupils, and have changed nothing."
  enter(tab, "Pupil 2", "ZEBRA")
  expect ask(tab, "Find teachers") == "Put right what's marked, and check again."
  expect ["Teacher 1", "Teacher 2", "Pairs of goggles"].map(field => tab.value(field))
    == ["SOUP", "BAG", "2"]
}

test "on a phone, the answer is brought into view from wherever it was asked for" {
  tab = open_tab("/?make")
  tab.resize(390, 500)
  fill(tab, "CAT HOT", "COT HAT", "BAG")
  tab.press_in("Title", "enter")
  wait(1s)
  play = tab.bounding_box("Play")
  expect tab.bounding_box(css(".verdict")).y >= 0.0 and play.y + play.height <= 500.0
}

test "the suggestions go once a word is complete, and come back at a click" {
  tab = open_tab("/?make")
  tab.type("Pupil 1", "cat")
  expect tab.count(css("[role=option]")) == 0 and tab.is_visible("COT or CUT")
  tab.type("Pupil 1 wakes as", "cot")
  expect tab.count(css("[role=option]")) == 0
  tab.press("tab")
  tab.click("Pupil 1 wakes as")
  tab.click(css("[role=option]", showing: "scissors"))
  expect tab.value("Pupil 1 wakes as") == "CUT" and tab.count(css("[role=option]")) == 0

  // This list is long enough to scroll, which mustn't make it a stop for the Tab key.
  tab.type("Pupil 2", "b")
  tab.press("tab")
  expect tab.count(css("[role=option]")) == 0 and tab.is_focused("Pupil 2 wakes as")
}

test "a class can be made from the suggestions, by the keyboard alone" {
  tab = open_tab("/?make")
  tab.focus("Title")
  press_all(tab, "tab c a down")
  expect tab.texts(css("[role=option] .letters")) == ["CAB", "CAP", "CARD", "CARE", "CAT"]
  press_all(tab, "down down down down enter tab down")
  expect tab.texts(css("[role=option] .letters")) == ["COT", "CUT"]
  press_all(tab, "enter tab h o t tab down enter tab tab b a g enter")
  wait(1s)
  expect tab.is_visible("There's a way home. Par is 2.")
  tab.press_in("Play", "enter")
  expect words(tab) == "COT HAT BAG"
}
