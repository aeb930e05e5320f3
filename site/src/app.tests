import test_tabs { css, open_tab }

test "the first class starts just after the accident" with test_tabs {
  tab = open_tab("/")
  expect tab.texts(css(".word")) == ["BALL", "PET", "TEN"]
  expect tab.texts(css(".name")) == ["I'm really B_LL", "I'm really P_T", "✓ I'm TEN"]
  expect tab.texts(css(".clue"))
    == ["Rings when the lesson ends", "A gentle tap on the back", "All of your fingers"]
  expect tab.is_visible("goggles for 1 more")
}

test "a swap trades vowels and faces, and uses up the pair" with test_tabs {
  tab = open_tab("/")
  tab.click("Pupil BALL")
  expect tab.texts(css(".forecast")) == ["Met in the accident", "BELL + TAN"]
  tab.click("Teacher TEN")
  expect tab.texts(css(".word")) == ["BELL", "PET", "TAN"]
  expect tab.texts(css(".body:has([data-mouth=e]) .word")) == ["BELL", "PET"]
  expect tab.texts(css(".body:has(.goggles) .word")) == ["TAN"]
  expect tab.is_visible("no goggles left")

  tab.click("Teacher TAN")
  expect tab.texts(css(".forecast")) == ["Already swapped", "TEN + PAT"]
}
