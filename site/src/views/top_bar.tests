import test_tabs { css, open_tab, wait }
import ../steps/in_class { pick, words }

with test_tabs

test "the timetable shows each class's stars, and opens the one that's chosen" {
  tab = open_tab("/")
  tab.click("Hint")
  pick(tab, "BALL TEN TAN PET")
  tab.click("Timetable")
  expect tab.is_visible("2 of 36 stars")

  // A photograph's last face is its last pupil's. PAT is home, but BAT is still BOT.
  expect tab.attribute(css(".classes li:nth-child(1) g:last-child > .face"), "data-mouth") == "a"
  expect tab.attribute(css(".classes li:nth-child(2) g:last-child > .face"), "data-mouth") == "o"
  expect tab.count(css(".classes li:first-child .earned")) == 2
    and tab.count(css(".classes .earned")) == 2
  expect tab.texts(css(".classes small"))[..4] == ["par 2", "par 3", "par 5", "par 5"]
  tab.click(css(".classes li:nth-child(4) a"))
  expect words(tab) == "BOOT PAIL BREAD MOAN" and tab.count(css("dialog")) == 0
  tab.back()
  expect words(tab) == "BALL PET TEN"
}

test "a surprise class is the same for a friend who follows its link" {
  tab = open_tab("/")
  tab.click("Timetable")
  tab.click("Juniors")
  expect tab.count(css(".body")) == 8
  friend = open_tab(tab.address(), browser: "friend")
  expect words(friend) == words(tab)
}

test "Names answers the clues, and is remembered" {
  tab = open_tab("/")
  tab.click("Names")
  tab.reload()
  expect tab.texts(css(".name")) == ["Really BELL", "Really PAT", "✓ I'm TEN"]
  tab.click("Names")
  expect tab.texts(css(".name"))[0] == "Really B_LL"
}

test "Names says what it gives away to someone who comes to it by the keyboard" {
  tab = open_tab("/")
  tab.focus("Timetable")
  tab.press("tab")
  wait(1s)
  expect tab.is_focused("Names")
  expect tab.texts(css("[role=tooltip]")) == ["Show the answer to each name tag's clue"]

  // A title shows only to a mouse.
  expect tab.count(css("[title]")) == 0
}

test "the word list can be searched" {
  tab = open_tab("/")
  tab.click("Words")
  expect tab.count(css(".found li")) == 130
  tab.type("Find a word", " butt")
  expect tab.texts(css(".found li")) == ["BATTER BETTER BITTER BUTTER"]
  tab.type("Find a word", "cep")
  expect tab.is_visible("The machine doesn't know any such word.")
}

test "Mute is remembered" {
  tab = open_tab("/")
  expect tab.attribute("Mute", "aria-pressed") == "false"
  tab.click("Mute")
  tab.reload()
  expect tab.attribute("Mute", "aria-pressed") == "true"
}
