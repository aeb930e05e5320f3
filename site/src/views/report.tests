import test_tabs { css, open_tab, wait }
import ../rules/samples { designed }
import ../steps/classes { link_to }
import ../steps/in_class { follow_hint, pick, words }

with test_tabs

test "a finished class gets its report, and leads on to the next" {
  tab = open_tab("/")
  pick(tab, "BALL TEN TAN PET")
  expect tab.is_disabled("Undo") and not tab.is_visible("Class dismissed!")
  wait(2s)
  expect tab.is_visible("Class dismissed!")
  expect tab.texts(css(".marks li:has(.earned)"))
    == ["Everyone is home", "2 swaps, the fewest possible", "All your own work"]
  expect tab.texts(css("figcaption .letters")) == ["BELL", "PAT"]
  tab.click("Next class")
  expect words(tab) == "CHAMP DIG BOT CUT MOSS" and not tab.is_visible("Class dismissed!")
}

test "a hint still costs its star after a restart and a reload, but not the next time" {
  tab = open_tab("/?class=1")
  tab.click("Hint")
  pick(tab, "BALL TEN")
  tab.click("Restart")
  tab.reload()
  pick(tab, "BALL TEN TAN PET")
  wait(2s)
  expect tab.texts(css(".marks li:not(:has(.earned))")) == ["The machine helped"]
  tab.click("Play again")
  pick(tab, "BALL TEN TAN PET")
  wait(2s)
  expect tab.count(css(".marks .earned")) == 3
}

test "restarting before the report is due calls it off" {
  tab = open_tab("/")
  pick(tab, "BALL TEN TAN PET")
  tab.click("Restart")
  wait(5s)
  expect words(tab) == "BALL PET TEN" and tab.count(css("dialog")) == 0
}

test "a longer way home misses the star for par" {
  tab = open_tab("/?class=6")
  pick(tab, "JOG CUT JUG FIN PEP FUN PUP COT BALL CUT BULL FEN FUN CAT BIND FAN")
  wait(2s)
  expect tab.texts(css(".marks li:not(:has(.earned))")) == ["8 swaps, but it can be done in 6"]
}

test "a surprise class leads on to another of its level" {
  tab = open_tab("/?class=infants-0")
  for _ in 0..5 { follow_hint(tab) }
  wait(2s)
  expect tab.texts(css("figcaption .letters")) == ["STIFF", "BURN", "BALL"]
  tab.click("Next class")
  expect tab.address().contains("class=infants-") and tab.count(css(".body:not(.is-home)")) == 3
}

test "the report doesn't cover the Timetable that Next has opened" {
  tab = open_tab(link_to(designed("CAT HOT", "COT HAT", "BAG", 1)))
  expect tab.texts(css(".bar h2")) == ["Home-made class"]
  pick(tab, "COT BAG BOG HAT")
  tab.click("Next")
  wait(2s)
  expect tab.texts(css("dialog h2")) == ["Timetable"]
}
