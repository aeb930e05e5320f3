// What the browser remembers between visits.
import json { Json }
import ./catalogue { ClassId }
import ./game { Game }
import ./lab { Pair }
import ./lesson { Lesson }

pub type Stars = Int where 0 <= it <= 3

data Attempt { swaps: List<Pair>, had_help: Bool }
Attempt is Json

// Both maps are keyed by the class's key.
pub type Progress { best: Map<Text, Stars> = Map(), attempts: Map<Text, Attempt> = Map() }
pub Progress is Json

// Surprise and home-made classes never run out, so the oldest attempt at one is dropped to stay within this.
const most_attempts = 40

pub fn Progress.new() -> Progress { Progress {} }

pub fn Progress.stars(self, id: ClassId) -> Stars { @best.get(id.key()) else 0 }

// Whether this class has had help in any tab, since it was last finished.
fn Progress.had_help(self, id: ClassId) -> Bool {
  @attempts.get(id.key()) is some(attempt) and attempt.had_help
}

spec fn Progress.saved_swaps(self, id: ClassId) -> [Pair] {
  if @attempts.get(id.key()) is some(attempt) { attempt.swaps } else { [] }
}

pub fn Progress.resume(self, id: ClassId, lesson: Lesson) -> Game {
  claim identical(result.lesson, lesson) and result.had_help == @had_help(id)
  claim identical(result.lab, lesson.start().replayed(@saved_swaps(id)) else lesson.start())

  attempt = @attempts.get(id.key()) else return Game(lesson)
  Game.resume(lesson, attempt.swaps, attempt.had_help)
}

// What to play instead of this game, if another tab has moved its class on. Saving a game that has
// fallen behind would wipe out what was done there.
pub fn Progress.newer_game(self, id: ClassId, game: Game) -> Game? {
  // Play goes on from the saved swaps and help. Only a finished game may differ, until the class is
  // begun again.
  spec playing = result else game
  claim if game.lab.is_solved() and not @attempts.has(id.key()) {
    result is none
  } else {
    playing.lab == @resume(id, game.lesson).lab and playing.had_help == @had_help(id)
  }

  // A game that's up to date keeps its pick, its hint and what it could redo.
  claim if result is some(newer) { newer.lab != game.lab or newer.had_help != game.had_help }

  if game.lab.is_solved() and not @attempts.has(id.key()) { return none }
  saved = @resume(id, game.lesson)
  if saved.lab == game.lab and saved.had_help == game.had_help { none } else { saved }
}

// A finished attempt is forgotten, so that class starts afresh when it's next opened.
pub fn Progress.record(edit self, id: ClassId, game: Game) {
  // Playing a class again never costs a star, there or anywhere else.
  claim every code, stars in old @best { @best.get(code) is some(now) and now >= stars }

  // The only stars that are ever added are the ones that this game earned, on the timetable.
  claim @stars(id)
    == if id is :timetabled(_) { max(old @stars(id), game.stars()) } else { old @stars(id) }
  claim every other, stars in @best { other == id.key() or (old @best).get(other) == stars }

  // Coming back to an unfinished class finds it just as it was left.
  claim if game.lab.is_solved() {
    not @attempts.has(id.key())
  } else {
    identical(@resume(id, game.lesson).lab, game.lab)
      and @had_help(id) == (game.had_help or old @had_help(id))
  }

  // No other attempt is touched until there are too many. Even then it's just one, and never at a
  // class on the timetable.
  claim every other, attempt in old @attempts {
    other == id.key()
      or @attempts.get(other) == attempt
      or ((old @attempts).size >= most_attempts
        and ClassId.parse(other) is not some(:timetabled(_))
        and every third, _ in old @attempts {
          third == id.key() or third == other or @attempts.has(third)
        })
  }

  code = id.key()
  had_help = game.had_help or @had_help(id)
  @attempts.retain((other, _) => other != code)
  if not game.lab.is_solved() {
    @attempts[code] = Attempt { swaps: game.lab.swaps, had_help }
  } else if id is :timetabled(_) {
    @best[code] = max(@stars(id), game.stars())
  }

  if @attempts.size <= most_attempts { return }
  surprises = @attempts.keys().filter(other => other != code and not is_timetabled(other))
  if surprises.first() is some(oldest) { @attempts.retain((other, _) => other != oldest) }
}

fn is_timetabled(code: Str) -> Bool { ClassId.parse(code) is some(:timetabled(_)) }

// The first class on the timetable that hasn't been finished, if there is one.
pub fn Progress.next_class(self) -> ClassId? {
  ClassId.timetable().first_where(id => @stars(id) == 0)
}

pub fn Progress.total_stars(self) -> Int { ClassId.timetable().sum(id => Int(@stars(id))) }
