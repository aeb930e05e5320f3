// Hint, Rescue and dead ends.
import test_tabs { BrowserTab, css, open_tab, wait }
import ./rules/samples { designed }
import ./steps/classes { link_to }
import ./steps/in_class { cross_out, follow_hint, gold_button, pick, screen, words }
import ./steps/in_timetable { open_class_1 }

with test_tabs

fn at_dead_end() -> BrowserTab {
  tab = open_tab("/?class=3")
  pick(tab, "BEG MISS")
  tab.click("Hint")
  tab
}

test "a hint lights up a pair until they swap" {
  tab = open_tab("/")
  tab.click("Hint")
  expect screen(tab) == "Try BALL and TEN."
  pick(tab, "BALL")
  expect tab.texts(css(".is-hinted .word")) == ["BALL", "TEN"]
  pick(tab, "TEN")
  expect tab.count(css(".is-hinted")) == 0
}

test "hints lead through the whole term at par, and on to a surprise" {
  set_time_limit(240s)
  tab = open_tab("/")
  for par in [2, 3, 5, 5, 6, 6, 6, 8, 8, 9, 9, 10] {
    for _ in 0..par { follow_hint(tab) }
    expect screen(tab) == "Everyone is back in the right body!"
    tab.click("Next")
  }

  expect tab.address().contains("class=seniors-")
  tab.click("Timetable")
  expect tab.is_visible("24 of 36 stars")
}

test "a hint finds a dead end that doesn't show yet" {
  tab = open_tab("/?class=3")

  // PAN can't mind the O, so BEG mustn't be the one who takes the I.
  pick(tab, "BEG MISS")
  expect screen(tab) == "Zap! They answer to BIG and MESS now."
  tab.click("Hint")
  expect screen(tab) == "There's no way home from here."
  expect tab.is_visible("Rescue")
}

test "Hint says when it's too tangled to tell, and offers a Rescue" {
  set_time_limit(120s)
  tab = open_tab(
    link_to(
      designed("BILL MOSS PECK POP TON BUT", "BOLL MISS POCK PEP TUN BOT", "BEG TACK PIN PIT", 3)
    )
  )
  pick(tab, "PEP PIT PIP BEG")
  tab.click("Hint")
  expect screen(tab).starts_with("It's too tangled for me to tell from here.")
  if each(false, true) { pick(tab, "BOLL") }
  tab.click("Rescue")
  expect words(tab) == "BOLL MISS POCK PIP TUN BOT BEG TACK PIN PET"
}

test "a dead end is announced, and Rescue goes back to where there's a way home" {
  tab = open_tab("/?class=3")
  pick(tab, "PAN MISS BEG FLOCK MASS FLECK BOG MESS")
  expect screen(tab) == "Dead end. BEG isn't home, and has nobody left to swap with."
  tab.click("Rescue")
  expect words(tab) == "BOG PIN MASS FLECK" and tab.is_visible("Hint")
}

test "it's a dead end too when everyone has a partner left, but no pair makes two words" {
  tab = open_tab("/?class=7")
  pick(tab, "POUR SAIL BEAT CROAK")
  expect screen(tab) == "Dead end. There isn't a pair left that I can take."
  expect tab.is_visible("Rescue")
}

test "a Rescue can be redone, and costs a star without any Hint" {
  tab = open_tab("/?class=3")
  pick(tab, "PAN MISS BEG FLOCK MASS FLECK BOG MESS")
  tab.click("Rescue")
  expect screen(tab) == "I've turned the clock back 2 swaps."
  tab.click("Redo")
  expect words(tab) == "BOG PIN MESS FLACK"
  tab.click("Undo")
  pick(tab, "BOG MASS PIN FLECK MOSS FLICK")
  wait(2s)
  expect tab.count(css(".marks .earned")) == 2
  expect tab.is_visible("5 swaps, the fewest possible") and tab.is_visible("The machine helped")
}

test "in a hard class, Rescue takes back only the swap that was a mistake" {
  set_time_limit(120s)
  design =
    designed("BIG PIP SANG BAD TILL HAT", "BAG PAP SING BID TALL HIT", "FULL STOCK FLECK RED", 3)
  tab = open_tab(link_to(design))
  pick(tab, "PAP STOCK BAG FULL SING STACK HIT FALL SANG FILL BID RED TALL RID HAT STICK")
  tab.click("Hint")
  expect screen(tab) == "There's no way home from here."
  tab.click("Rescue")
  expect screen(tab) == "I've turned the clock back 1 swap."
  expect words(tab) == "BUG POP SING BED TILL HAT FALL STICK FLECK RAD"
  for _ in 0..8 { follow_hint(tab) }
  expect screen(tab) == "Everyone is back in the right body!"
}

test "Rescue stays on offer while a card is picked and put back" {
  tab = at_dead_end()
  pick(tab, "PAN")
  expect gold_button(tab) == "Rescue"
  tab.press("escape")
  expect gold_button(tab) == "Rescue"
  tab.click("Rescue")
  expect words(tab) == "BEG PAN MISS FLOCK" and gold_button(tab) == "Hint"
}

test "Rescue stays on offer when a crossing out is refused" {
  tab = open_tab("/?class=6")
  pick(tab, "BALL FIN FAN CUT")
  tab.click("Hint")
  cross_out(tab, 1)
  expect screen(tab).starts_with("Refused.") and gold_button(tab) == "Rescue"
  tab.click("Rescue")
  expect screen(tab) == "I've turned the clock back 2 swaps."
}

test "Rescue stays on offer after a look at another class" {
  tab = at_dead_end()
  open_class_1(tab)
  expect gold_button(tab) == "Hint"
  tab.back()
  expect words(tab) == "BIG PAN MESS FLOCK" and gold_button(tab) == "Rescue"
}

test "Rescue goes when the position changes, in any tab, and doesn't come back with it" {
  set_time_limit(120s)
  tab = at_dead_end()
  mover = each(tab, open_tab("/?class=3"))
  mover.click("Undo")
  mover.click("Redo")
  expect gold_button(tab) == "Hint"
  open_class_1(tab)
  tab.back()
  expect words(tab) == "BIG PAN MESS FLOCK" and gold_button(tab) == "Hint"
}

test "Rescue isn't offered on coming back to a class that another tab has moved on" {
  tab = at_dead_end()
  open_class_1(tab)
  open_tab("/?class=3").click("Undo")
  tab.back()
  expect words(tab) == "BEG PAN MISS FLOCK" and gold_button(tab) == "Hint"
}

test "Rescue isn't offered for free to an attempt that comes the same way after a finish" {
  set_time_limit(120s)
  tab = at_dead_end()
  open_class_1(tab)
  other = open_tab("/?class=3")
  other.click("Undo")
  pick(other, "PAN MISS BEG FLOCK BOG MASS PIN FLECK MOSS FLICK")
  other.click("Restart")
  pick(other, "BEG MISS")
  tab.back()
  expect words(tab) == "BIG PAN MESS FLOCK" and gold_button(tab) == "Hint"
}

test "a reload ends the offer of Rescue, but the Hint still costs its star" {
  tab = at_dead_end()
  tab.reload()
  expect words(tab) == "BIG PAN MESS FLOCK" and gold_button(tab) == "Hint"
  tab.click("Undo")
  pick(tab, "PAN MISS BEG FLOCK BOG MASS PIN FLECK MOSS FLICK")
  wait(2s)
  expect tab.count(css(".marks .earned")) == 2 and tab.is_visible("The machine helped")
}
