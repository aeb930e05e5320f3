import test_tabs { BrowserTab, css, open_tab }
import ../steps/in_class { counters, cross_out, gold_button, pick, screen, words }
import ../steps/in_timetable { open_class_1 }

with test_tabs

test "the machine counts and prints each swap" {
  tab = open_tab("/")
  expect counters(tab) == ["1/3", "0", "2"]
  pick(tab, "BALL")
  expect screen(tab) == "BALL is wired up. Now pick a teacher."
  expect tab.attribute(css(".jar .face"), "data-eyes") == "a"
  pick(tab, "TEN")
  expect screen(tab) == "Zap! BELL is home. Now what about TAN?"
  pick(tab, "TAN PET")
  expect screen(tab) == "Everyone is back in the right body!"
  expect counters(tab) == ["3/3", "2", "2"]
  expect tab.texts(css(".tape li")) == ["BALL TEN → BELL TAN", "PET TAN → PAT TEN"]
}

test "the machine says why it refuses, and changes nothing" {
  tab = open_tab("/")
  pick(tab, "BALL PET")
  expect screen(tab) == "Refused. BALL and PET were in the accident together. Pick a teacher."
  pick(tab, "TEN")
  expect screen(tab) == "Refused. PET and TEN have the same vowels, so nothing would change."
  pick(tab, "PET BALL TEN TAN BELL")
  expect screen(tab) == "Refused. I've handled BELL and TAN before."
  expect words(tab) == "BELL PET TAN" and counters(tab) == ["1/3", "1", "2"]
}

test "a swap can be undone with someone picked, and then redone" {
  tab = open_tab("/")
  expect tab.is_disabled("Undo") and tab.is_disabled("Redo") and tab.is_disabled("Restart")
  pick(tab, "BALL TEN PET")
  tab.click("Undo")
  expect words(tab) == "BALL PET TEN" and tab.count(css("[aria-pressed=true].body")) == 0
  expect screen(tab) == "I've turned the clock back 1 swap."
  expect tab.count(css(".stamp, .tape li")) == 0
  tab.click("Redo")
  expect words(tab) == "BELL PET TAN" and tab.is_disabled("Redo")
}

test "a hint lights up a pair until they swap" {
  tab = open_tab("/")
  tab.click("Hint")
  expect screen(tab) == "Try BALL and TEN."
  pick(tab, "BALL")
  expect tab.texts(css(".is-hinted .word")) == ["BALL", "TEN"]
  pick(tab, "TEN")
  expect tab.count(css(".is-hinted")) == 0
}

test "a dead end is announced, and Rescue goes back to where there's a way home" {
  tab = open_tab("/?class=3")
  pick(tab, "PAN MISS BEG FLOCK MASS FLECK BOG MESS")
  expect screen(tab) == "Dead end. BEG isn't home, and has nobody left to swap with."
  tab.click("Rescue")
  expect words(tab) == "BOG PIN MASS FLECK" and tab.is_visible("Hint")
}

test "it's a dead end too when everyone has a partner left, but no pair makes two words" {
  tab = open_tab("/?class=7")
  pick(tab, "POUR SAIL BEAT CROAK")
  expect screen(tab) == "Dead end. There isn't a pair left that I can take."
  expect tab.is_visible("Rescue")
}

test "the machine says when the goggles have run out" {
  tab = open_tab("/?class=2")
  pick(tab, "DIG MOSS CHAMP CUT")
  expect screen(tab) == "Refused. There aren't enough goggles to draft another teacher."
  expect words(tab) == "CHAMP DOG BOT CUT MISS"
}

test "a hint finds a dead end that doesn't show yet" {
  tab = open_tab("/?class=3")

  // PAN can't mind the O, so BEG mustn't be the one who takes the I.
  pick(tab, "BEG MISS")
  expect screen(tab) == "Zap! They answer to BIG and MESS now."
  tab.click("Hint")
  expect screen(tab) == "There's no way home from here."
  expect tab.is_visible("Rescue")
}

test "a double click on the gold button counts as one press" {
  tab = open_tab("/")
  pick(tab, "BALL TEN TAN PET")
  tab.double_click(css(".help"))
  expect words(tab) == "CHAMP DIG BOT CUT MOSS" and tab.count(css(".is-hinted")) == 0

  tab.visit("/?class=3")
  pick(tab, "BEG MISS")
  tab.double_click(css(".help"))
  expect screen(tab) == "There's no way home from here."
}

test "the machine names whoever has got home" {
  tab = open_tab("/?class=3")
  pick(tab, "PAN MISS BEG FLOCK BOG MASS PIN FLECK")
  expect screen(tab) == "Zap! PEN is home. Now what about FLICK?"
  tab.visit("/?class=6")
  pick(tab, "JOG CUT JUG FIN PEP FUN PUP COT")
  expect screen(tab) == "Zap! POP and CUT are both home."
  tab.click("Restart")
  pick(tab, "BALL HILL HALL FIN")
  expect screen(tab) == "Zap! HILL is home. Now what about FAN?"
}

fn at_dead_end() -> BrowserTab {
  tab = open_tab("/?class=3")
  pick(tab, "BEG MISS")
  tab.click("Hint")
  tab
}

test "Rescue stays on offer while a card is picked and put back" {
  tab = at_dead_end()
  pick(tab, "PAN")
  expect gold_button(tab) == "Rescue"
  tab.press("escape")
  expect gold_button(tab) == "Rescue"
  tab.click("Rescue")
  expect words(tab) == "BEG PAN MISS FLOCK" and gold_button(tab) == "Hint"
}

test "Rescue stays on offer when a crossing out is refused" {
  tab = open_tab("/?class=6")
  pick(tab, "BALL FIN FAN CUT")
  tab.click("Hint")
  cross_out(tab, 1)
  expect screen(tab).starts_with("Refused.") and gold_button(tab) == "Rescue"
  tab.click("Rescue")
  expect screen(tab) == "I've turned the clock back 2 swaps."
}

test "Rescue stays on offer after a look at another class" {
  tab = at_dead_end()
  open_class_1(tab)
  expect gold_button(tab) == "Hint"
  tab.back()
  expect words(tab) == "BIG PAN MESS FLOCK" and gold_button(tab) == "Rescue"
}

test "Rescue goes when the position changes, in any tab, and doesn't come back with it" {
  set_time_limit(120s)
  tab = at_dead_end()
  mover = each(tab, open_tab("/?class=3"))
  mover.click("Undo")
  mover.click("Redo")
  expect gold_button(tab) == "Hint"
  open_class_1(tab)
  tab.back()
  expect words(tab) == "BIG PAN MESS FLOCK" and gold_button(tab) == "Hint"
}

test "Rescue isn't offered on coming back to a class that another tab has moved on" {
  tab = at_dead_end()
  open_class_1(tab)
  open_tab("/?class=3").click("Undo")
  tab.back()
  expect words(tab) == "BEG PAN MISS FLOCK" and gold_button(tab) == "Hint"
}
