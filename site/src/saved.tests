import random { Rng }
import test_tabs { BrowserTab, css, open_tab, wait }
import ./rules/game { Move }
import ./rules/samples { timetabled }
import ./steps/in_class { cross_out, pick, words }

with test_tabs

test "a class that's finished in one tab starts afresh in the other, without its hint" {
  (left, right) = (open_tab("/?class=1"), open_tab("/?class=1"))
  left.click("Hint")
  pick(left, "BALL TEN TAN PET")
  wait(2s)
  expect left.is_visible("The machine helped") and words(right) == "BALL PET TEN"

  // The finished tab joins in, or Play again there would wipe out this swap.
  pick(right, "BALL TEN")
  expect words(left) == "BELL PET TAN" and left.count(css("dialog")) == 0
  pick(right, "TAN PET")
  wait(2s)
  expect right.is_visible("All your own work")
}

test "playing another class elsewhere leaves a tab's pick and its Redo alone" {
  (left, right) = (open_tab("/?class=1"), open_tab("/?class=2"))
  pick(left, "BALL TEN")
  left.click("Undo")
  pick(left, "PET")
  pick(right, "DIG MOSS")
  expect left.texts(css("[aria-pressed=true] .word")) == ["PET"] and not left.is_disabled("Redo")
}

test "a class can be played to the end when nothing can be saved" {
  tab = open_tab("/?class=2")
  pick(tab, "DIG MOSS")
  tab.set_storage_full(true)
  pick(tab, "CHAMP MISS")
  expect tab.is_visible("Your changes couldn't be saved on this device.")
  pick(tab, "BOT MASS")
  expect words(tab) == "CHIMP DOG BAT CUT MOSS"
}

// Opening tabs is slow, so this draws a few long sessions and not many short ones.
test "two tabs on one class play one game between them" {
  set_time_limit(120s)
  class = each(1, 2, 5)
  var rng = random.new(u32(class)), game = Game(timetabled(class))
  tabs = [open_tab("/?class={class}"), open_tab("/?class={class}")]
  for _ in 0..30 {
    tab = tabs[rng.below(2)]
    take_turn(tab, edit game, edit rng)
    if game.lab.is_solved() {
      expect words(tab) == game.lab.words.join(" ")
      press(tab, "Restart", :start_again, edit game)
    }

    expect tabs.all(either => words(either) == game.lab.words.join(" "))
  }
}

// Does something in the tab, and the same in the game that both tabs should be showing.
fn take_turn(tab: BrowserTab, edit game: Game, edit rng: Rng) {
  match rng.below(9) {
    0 => if game.can_undo() { press(tab, "Undo", :undo, edit game) }
    1 => if game.can_undo() { press(tab, "Restart", :start_again, edit game) }
    2 => if tab.is_visible("Hint") { press(tab, "Hint", :hint, edit game) }
    3 => tab.reload()
    4 => if game.can_undo() {
      at = rng.below(game.lab.swaps.size)
      cross_out(tab, at + 1)
      game.play(:cross_out(game.lab.swaps[at]))
    }
    else => {
      fair = game.lab.pairs().filter(pair => game.lab.after([pair]) is not none)
      pair = rng.choice(fair) else return
      for seat in [pair.first, pair.second] {
        tab.click(css("#seat-{seat}"))
        game.play(:pick(seat))
      }
    }
  }
}

fn press(tab: BrowserTab, button: Str, move: Move, edit game: Game) {
  tab.click(button)
  game.play(move)
}
