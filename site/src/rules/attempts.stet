// An unfinished game as it's saved. A class that has none starts from the accident.
import json { Json }
import ./game { Game }
import ./lab { Pair }
import ./lesson { Lesson }

pub data Attempt { swaps: List<Pair>, had_help: Bool }
pub Attempt is Json

// Whether the class has had help in any tab, since it was last finished.
pub fn had_help(saved: Attempt?) -> Bool { saved is some(attempt) and attempt.had_help }

spec fn swaps_of(saved: Attempt?) -> [Pair] {
  if saved is some(attempt) { attempt.swaps } else { [] }
}

pub fn resume(saved: Attempt?, lesson: Lesson) -> Game {
  claim identical(result.lesson, lesson) and result.had_help == had_help(saved)
  claim identical(result.lab, lesson.start().replayed(swaps_of(saved)) else lesson.start())

  attempt = saved else return Game(lesson)
  Game.resume(lesson, attempt.swaps, attempt.had_help)
}

// What to play instead of this game, if another tab has moved its class on. Saving a game that has
// fallen behind would wipe out what was done there.
pub fn newer_game(saved: Attempt?, game: Game) -> Game? {
  // Play goes on from the saved swaps and help. Only a finished game may differ, until the class is
  // begun again.
  spec playing = result else game
  claim if game.lab.is_solved() and saved is none {
    result is none
  } else {
    playing.lab == resume(saved, game.lesson).lab and playing.had_help == had_help(saved)
  }

  // A game that's up to date keeps its pick, its hint and what it could redo.
  claim if result is some(newer) { newer.lab != game.lab or newer.had_help != game.had_help }

  if game.lab.is_solved() and saved is none { return none }
  resumed = resume(saved, game.lesson)
  if resumed.lab == game.lab and resumed.had_help == game.had_help { none } else { resumed }
}

// What to save in place of `saved`. A finished attempt is forgotten, so that class starts afresh
// when it's next opened.
pub fn updated(saved: Attempt?, game: Game) -> Attempt? {
  // Coming back to an unfinished class finds it just as it was left.
  claim if game.lab.is_solved() {
    result is none
  } else {
    identical(resume(result, game.lesson).lab, game.lab)
      and had_help(result) == (game.had_help or had_help(saved))
  }

  if game.lab.is_solved() { return none }
  Attempt { swaps: game.lab.swaps, had_help: game.had_help or had_help(saved) }
}
