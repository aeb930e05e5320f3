import test_tabs { css, open_tab }
import ../steps/classes { boats_link }
import ../steps/in_class { counters, pick, screen, words }

with test_tabs

test "the machine counts and prints each swap" {
  tab = open_tab("/")
  expect counters(tab) == ["1/3", "0", "2"]
  pick(tab, "BALL")
  expect screen(tab) == "BALL is wired up. Now pick a teacher."
  expect tab.attribute(css(".jar .face"), "data-eyes") == "a"
  pick(tab, "TEN")
  expect screen(tab) == "Zap! BELL is home. Now what about TAN?"
  pick(tab, "TAN PET")
  expect screen(tab) == "Everyone is back in the right body!"
  expect counters(tab) == ["3/3", "2", "2"]
  expect tab.texts(css(".tape li")) == ["BALL TEN → BELL TAN", "PET TAN → PAT TEN"]
}

test "the machine says why it refuses, and changes nothing" {
  tab = open_tab("/")
  pick(tab, "BALL PET")
  expect screen(tab) == "Refused. BALL and PET were in the accident together. Pick a teacher."
  pick(tab, "TEN")
  expect screen(tab) == "Refused. PET and TEN have the same vowels, so nothing would change."
  pick(tab, "PET BALL TEN TAN BELL")
  expect screen(tab) == "Refused. I've handled BELL and TAN before."
  expect words(tab) == "BELL PET TAN" and counters(tab) == ["1/3", "1", "2"]
}

test "a teacher who's picked first stays picked when a pupil has another number of vowels" {
  tab = open_tab(boats_link())
  pick(tab, "BAG")
  expect screen(tab) == "BAG is wired up. Now pick a pupil or another teacher."
  expect tab.texts(css(".body[aria-label='Pupil COT'] .forecast")) == ["BOG + CAT"]
  expect tab.texts(css(".body[aria-label='Pupil HAT'] .forecast")) == ["Same vowels"]
  pick(tab, "BEAT")
  expect screen(tab) == "Refused. BEAT and BAG don't have the same number of vowels."
  expect counters(tab)[1] == "0" and tab.texts(css("[aria-pressed=true] .word")) == ["BAG"]
}

test "the machine says when whoever is picked has nobody to swap with" {
  tab = open_tab("/?class=2")
  pick(tab, "DIG MOSS CUT")
  expect screen(tab) == "CUT can't swap with anyone just now."
}

test "the machine names a word that isn't in its list" {
  tab = open_tab("/?class=7")
  pick(tab, "SEEP SAIL")
  expect screen(tab) == "Refused. SAIP isn't in my list of words." and counters(tab)[1] == "0"
}

test "a swap can be undone with someone picked, and then redone" {
  tab = open_tab("/")
  expect tab.is_disabled("Undo") and tab.is_disabled("Redo") and tab.is_disabled("Restart")
  pick(tab, "BALL TEN PET")
  tab.click("Undo")
  expect words(tab) == "BALL PET TEN" and tab.count(css("[aria-pressed=true].body")) == 0
  expect screen(tab) == "I've turned the clock back 1 swap."
  expect tab.count(css(".stamp, .tape li")) == 0
  tab.click("Redo")
  expect words(tab) == "BELL PET TAN" and tab.is_disabled("Redo")
}

test "the machine says when the goggles have run out" {
  tab = open_tab("/?class=2")
  pick(tab, "DIG MOSS CHAMP CUT")
  expect screen(tab) == "Refused. There aren't enough goggles to draft another teacher."
  expect words(tab) == "CHAMP DOG BOT CUT MISS"
}

test "a double click on the gold button counts as one press" {
  tab = open_tab("/")
  pick(tab, "BALL TEN TAN PET")
  tab.double_click(css(".help"))
  expect words(tab) == "CHAMP DIG BOT CUT MOSS" and tab.count(css(".is-hinted")) == 0

  tab.visit("/?class=3")
  pick(tab, "BEG MISS")
  tab.double_click(css(".help"))
  expect screen(tab) == "There's no way home from here."
}

test "the machine names whoever has got home" {
  tab = open_tab("/?class=3")
  pick(tab, "PAN MISS BEG FLOCK BOG MASS PIN FLECK")
  expect screen(tab) == "Zap! PEN is home. Now what about FLICK?"
  tab.visit("/?class=6")
  pick(tab, "JOG CUT JUG FIN PEP FUN PUP COT")
  expect screen(tab) == "Zap! POP and CUT are both home."
  tab.click("Restart")
  pick(tab, "BALL HILL HALL FIN")
  expect screen(tab) == "Zap! HILL is home. Now what about FAN?"
}
