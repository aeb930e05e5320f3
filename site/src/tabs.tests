// Several tabs of one browser, playing and keeping at once.
import random { Rng }
import test_tabs { BrowserTab, css, open_tab, wait }
import ./rules/game { Game, Move }
import ./rules/samples { timetabled }
import ./steps/classes { bells_link, bells_way_home, boats_link, make_bells, pups_link }
import ./steps/in_class { close_report, counters, cross_out, pick, words }
import ./steps/in_timetable { delete_kept, my_classes }

with test_tabs

// Does something in the tab, and the same in the game that both tabs should be showing.
fn take_turn(tab: BrowserTab, edit game: Game, edit rng: Rng) {
  match rng.below(9) {
    0 => if game.can_undo() { press(tab, "Undo", :undo, edit game) }
    1 => if game.can_undo() { press(tab, "Restart", :start_again, edit game) }
    2 => if tab.is_visible("Hint") { press(tab, "Hint", :hint, edit game) }
    3 => tab.reload()
    4 => if game.can_undo() {
      at = rng.below(game.lab.swaps.size)
      cross_out(tab, at + 1)
      game.play(:cross_out(game.lab.swaps[at]))
    }
    else => {
      fair = game.lab.pairs().filter(pair => game.lab.after([pair]) is not none)
      pair = rng.choice(fair) else return
      for seat in [pair.first, pair.second] {
        tab.click(css("#seat-{seat}"))
        game.play(:pick(seat))
      }
    }
  }
}

fn press(tab: BrowserTab, button: Str, move: Move, edit game: Game) {
  tab.click(button)
  game.play(move)
}

test "two tabs that play at once both keep their stars" {
  (left, right) = (open_tab("/?class=1"), open_tab("/?class=2"))
  pick(left, "BALL TEN")
  pick(right, "DIG MOSS")
  pick(left, "TAN PET")
  pick(right, "CHAMP MISS BOT MASS")
  left.click("Timetable")
  expect left.is_visible("6 of 36 stars")
}

test "playing another class elsewhere leaves a tab's pick and its Redo alone" {
  (left, right) = (open_tab("/?class=1"), open_tab("/?class=2"))
  pick(left, "BALL TEN")
  left.click("Undo")
  pick(left, "PET")
  pick(right, "DIG MOSS")
  expect left.texts(css("[aria-pressed=true] .word")) == ["PET"] and not left.is_disabled("Redo")
}

test "a tab that was left open doesn't wipe out the swaps made in another" {
  (stale, busy) = (open_tab("/?class=3"), open_tab("/?class=3"))
  pick(busy, "PAN MISS BEG FLOCK BOG MASS")
  busy.close()
  stale.click("Hint")
  stale.reload()
  expect words(stale) == "BAG PIN MOSS FLECK"
}

test "a hint in one tab costs its star in another that has the same class open" {
  (left, right) = (open_tab("/?class=1"), open_tab("/?class=1"))
  left.click("Hint")
  pick(right, "BALL TEN")
  if each(false, true) { right.reload() }
  pick(right, "TAN PET")
  wait(2s)
  expect right.texts(css(".marks li:not(:has(.earned))")) == ["The machine helped"]
  left.click("Timetable")
  expect left.is_visible("2 of 36 stars")
}

test "a class that's finished in one tab starts afresh in the other, without its hint" {
  (left, right) = (open_tab("/?class=1"), open_tab("/?class=1"))
  left.click("Hint")
  pick(left, "BALL TEN TAN PET")
  wait(2s)
  expect left.is_visible("The machine helped") and words(right) == "BALL PET TEN"

  // The finished tab joins in, or Play again there would wipe out this swap.
  pick(right, "BALL TEN")
  expect words(left) == "BELL PET TAN" and left.count(css("dialog")) == 0
  pick(right, "TAN PET")
  wait(2s)
  expect right.is_visible("All your own work")
}

// Opening tabs is slow, so this draws a few long sessions and not many short ones.
test "two tabs on one class play one game between them" {
  set_time_limit(120s)
  class = each(1, 2, 5)
  var rng = random.new(u32(class)), game = Game(timetabled(class))
  tabs = [open_tab("/?class={class}"), open_tab("/?class={class}")]
  for _ in 0..30 {
    tab = tabs[rng.below(2)]
    take_turn(tab, edit game, edit rng)
    if game.lab.is_solved() {
      expect words(tab) == game.lab.words.join(" ")
      press(tab, "Restart", :start_again, edit game)
    }

    expect tabs.all(either => words(either) == game.lab.words.join(" "))
  }
}

test "tabs that keep and play at once lose nothing to each other" {
  set_time_limit(120s)
  (left, right, third) = (open_tab(pups_link()), open_tab(boats_link()), open_tab(pups_link()))
  pick(third, "COT PUP")
  left.click("Keep")
  right.click("Keep")
  pick(third, "HAT BIG")
  pick(right, "COT BAG")
  expect words(left) == "CUT HIT BAG POP"
  pick(left, "CUT BAG HIT POP BUG PIP")
  third.click("Keep")
  expect my_classes(right) == ["Pups, par 5, 3 stars", "Boats, par 4, 0 stars"]
  third.visit(boats_link())
  expect counters(third) == ["2/6", "1", "4"]
}

test "Keep gives the stars to a class that another tab kept first, and never lowers them" {
  set_time_limit(120s)
  (maker, second) = (open_tab("/?make"), open_tab(bells_link()))
  make_bells(maker)
  pick(second, bells_way_home)
  close_report(second)
  maker.click("Keep")
  second.click("Keep")
  expect my_classes(maker) == ["Bells, par 2, 3 stars"]
  maker.click("Keep")
  expect my_classes(second) == ["Bells, par 2, 3 stars"]
}

test "stars that were deleted with a class stay deleted, in whichever tab that was" {
  set_time_limit(120s)
  (tab, other) = (open_tab(bells_link()), open_tab("/"))
  keeps_first = each(false, true)
  if keeps_first { tab.click("Keep") }
  pick(tab, bells_way_home)
  close_report(tab)
  if not keeps_first { tab.click("Keep") }
  delete_kept(each(tab, other), 1)
  tab.click("Keep")
  expect my_classes(tab) == ["Bells, par 2, 0 stars"]
}

test "stars that My classes never had are deleted only by the tab that earned them" {
  set_time_limit(120s)
  (tab, other) = (open_tab(bells_link()), open_tab(bells_link()))
  pick(tab, bells_way_home)
  close_report(tab)
  other.click("Keep")
  (deleter, stars) = each((tab, 0), (other, 3))
  delete_kept(deleter, 1)
  tab.click("Keep")
  expect my_classes(tab) == ["Bells, par 2, {stars} stars"]
}
