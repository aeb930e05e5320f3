// What the machine says on its screen.
import ./rules/game { Game, Snag }
import ./rules/lab { Lab, Pair, Refusal }
import ./rules/roll { Seat }
import ./rules/standing

// A swap that's crossed out is named even if that finishes the class, or leaves a dead end.
pub fn readout(game: Game, tip: Str) -> Text {
  :crossed_out((first, second)) = game.news else return about_game(game, tip)
  "I've crossed out the swap of {first} and {second}. {about_game(game, tip)}"
}

fn about_game(game: Game, tip: Str) -> Text {
  lab = game.lab
  if lab.is_solved() { return "Everyone is back in the right body!" }
  if game.news is :refused(pair, refusal) { return "Refused. {reason(lab, pair, refusal)}" }
  if game.news is :not_crossed_out(snag) {
    return "Refused. Without that swap, {about_snag(game, snag)}"
  }

  if game.picked is some(seat) { return about_pick(lab, seat) }
  if game.stranded() is some(seat) {
    return "Dead end. {lab.words[seat]} isn't home, and has nobody left to swap with."
  }

  if game.is_stuck() { return "Dead end. There isn't a pair left that I can take." }
  if game.hint is some(pair) { return "Try {both(lab, pair)}." }

  match game.news {
    :swapped(pair) => about_swap(lab, pair)
    :went_back(swaps) => "I've turned the clock back {swaps.with_noun("swap", "swaps")}."
    :crossed_out(_) => "Pick two to swap."
    :no_way_home => "There's no way home from here."
    :too_tangled =>
      "It's too tangled for me to tell from here. Rescue goes back to a sure way home."
    else => if lab.swaps.is_empty() { tip } else { "Pick two to swap." }
  }
}

fn about_pick(lab: Lab, seat: Seat) -> Text {
  word = lab.words[seat]
  if not standing.can_swap(lab, seat) { return "{word} can't swap with anyone just now." }
  partner = if lab.roll.is_pupil(seat) { "a teacher" } else { "a pupil or another teacher" }
  "{word} is wired up. Now pick {partner}."
}

fn about_swap(lab: Lab, pair: Pair) -> Text {
  (first, second) = lab.words_of(pair)
  match (lab.is_home(pair.first), lab.is_home(pair.second)) {
    (true, true) => "Zap! {first} and {second} are both home."
    (true, false) => "Zap! {first} is home. Now what about {second}?"
    (false, true) => "Zap! {second} is home. Now what about {first}?"
    (false, false) => "Zap! They answer to {first} and {second} now."
  }
}

// The later swap is named as it stands on the tape, so that the player can find it.
fn about_snag(game: Game, snag: Snag) -> Text {
  :needed_by(later, refusal) = snag else return "everyone would be home before the tape ends."
  entry = game.log().first_where(entry => entry.pair == later) else panic("it's on the tape")
  outcome = match refusal {
    :unlisted(word) => "make {word}, which isn't in my list of words"
    :same_vowels => "change nothing, as they'd have the same vowels"
    else => panic("with one swap fewer, only the vowels that meet can differ")
  }

  "the one between {entry.before.0} and {entry.before.1} would {outcome}."
}

fn reason(lab: Lab, pair: Pair, refusal: Refusal) -> Text {
  match refusal {
    :both_pupils => "{both(lab, pair)} were in the accident together. Pick a teacher."
    :already_swapped => "I've handled {both(lab, pair)} before."
    :no_goggles => "There aren't enough goggles to draft another teacher."
    :uneven => "{both(lab, pair)} don't have the same number of vowels."
    :same_vowels => "{both(lab, pair)} have the same vowels, so nothing would change."
    :unlisted(word) => "{word} isn't in my list of words."
  }
}

fn both(lab: Lab, pair: Pair) -> Text {
  (first, second) = lab.words_of(pair)
  "{first} and {second}"
}
