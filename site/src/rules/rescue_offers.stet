// When Rescue is offered in place of Hint: at a dead end that's plain to see, and from when Hint
// has no swap to give until the position changes. That outlasts a look at another class, but a
// saved attempt doesn't hold it, so it's remembered here until the page is reloaded.
import ./game { Game, Move, shows_way_home }
import ./lab { Lab }

// By each class's key, the position in which Hint had no swap to give.
pub type RescueOffers { positions: Map<Text, Lab> = Map() }
  claim every _, lab in @positions { not lab.is_solved() and not shows_way_home(lab) }

pub fn RescueOffers.new() -> RescueOffers { RescueOffers {} }

pub fn RescueOffers.is_offered(self, key: Str, game: Game) -> Bool {
  game.is_stuck() or @was_hint_in_vain(key, game)
}

fn RescueOffers.was_hint_in_vain(self, key: Str, game: Game) -> Bool {
  // What the search found is true, and is never on show for free.
  claim if result {
    game.had_help and not game.lab.is_solved() and not shows_way_home(game.lab)
  }

  // If the help no longer counts, another tab has finished the class and come this way again.
  game.news.is_hint_in_vain() or (game.had_help and @positions.get(key) == game.lab)
}

// The page calls this when a class is opened, and whenever its game changes.
pub fn RescueOffers.follow(edit self, key: Str, game: Game) {
  claim @has_followed(key, game)
    and @was_hint_in_vain(key, game) == old @was_hint_in_vain(key, game)
  claim every other: Text {
    other == key or @positions.get(other) == (old @positions).get(other)
  }

  if @was_hint_in_vain(key, game) {
    @positions[key] = game.lab
  } else {
    _ = @positions.swap_remove(key)
  }
}

spec fn RescueOffers.has_followed(self, key: Str, game: Game) -> Bool {
  @positions.get(key) == if @was_hint_in_vain(key, game) { some(game.lab) } else { none }
}

// Once Hint has no swap to give, Rescue is offered just until a move changes the position.
pub proof fn lasts_until_it_moves(offers: RescueOffers, key: Str, was: Game, move: Move) {
  require offers.has_followed(key, was)

  spec is_asked_in_vain = move == :hint and not was.lab.is_solved() and not shows_way_home(was.lab)
  claim if after_move(was, move) returns game {
    offers.was_hint_in_vain(key, game)
      == (game.lab.swaps == was.lab.swaps
        and (offers.was_hint_in_vain(key, was) or is_asked_in_vain))
  }
}

// A claim can't edit a game, so this plays the move on a copy.
fn after_move(was: Game, move: Move) -> Game {
  var game = was
  game.play(move)
  game
}

// A game that's resumed as it was left has the offer that it had.
pub proof fn lasts_while_away(offers: RescueOffers, key: Str, left: Game, resumed: Game) {
  require offers.has_followed(key, left)
  require resumed.lab == left.lab and resumed.had_help == left.had_help
  claim offers.was_hint_in_vain(key, resumed)
    == (offers.was_hint_in_vain(key, left) or resumed.news.is_hint_in_vain())
}
