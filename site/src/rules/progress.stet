// The stars that the timetable's classes have earned, and the attempts at every class that isn't
// kept in My classes.
import json { Json }
import ./attempts { Attempt }
import ./catalogue { ClassId }
import ./game { Game, Stars }

// Both maps go by `ClassId.key`.
pub type Progress { best: Map<Text, Stars> = Map(), attempts: Map<Text, Attempt> = Map() }
pub Progress is Json

// Surprise and home-made classes never run out, so the oldest attempt at one is dropped to stay
// within this.
const most_attempts = 40

pub fn Progress.new() -> Progress { Progress {} }

pub fn Progress.stars(self, id: ClassId) -> Stars { @best.get(id.key()) else 0 }

pub fn Progress.attempt_at(self, id: ClassId) -> Attempt? { @attempts.get(id.key()) }

pub fn Progress.record(edit self, id: ClassId, game: Game) {
  // Playing a class again never costs a star, there or anywhere else.
  claim every key, stars in old @best { @best.get(key) is some(now) and now >= stars }

  // The only stars that are ever added are the ones that this game earned, on the timetable.
  claim @stars(id)
    == if id is :timetabled(_) { max(old @stars(id), game.stars()) } else { old @stars(id) }
  claim every other, stars in @best { other == id.key() or (old @best).get(other) == stars }

  // Coming back to the class finds what `updated` promises.
  claim @attempt_at(id) == attempts.updated(old @attempt_at(id), game)

  // No other attempt is touched until there are too many. Even then it's just one, and never at a
  // class on the timetable.
  claim every other, attempt in old @attempts {
    other == id.key()
      or @attempts.get(other) == attempt
      or ((old @attempts).size >= most_attempts
        and ClassId.parse(other) is not some(:timetabled(_))
        and every third, _ in old @attempts {
          third == id.key() or third == other or @attempts.has(third)
        })
  }

  key = id.key()
  unfinished = attempts.updated(@attempt_at(id), game)
  @attempts.retain((other, _) => other != key)
  if unfinished is some(attempt) {
    @attempts[key] = attempt
  } else if id is :timetabled(_) {
    @best[key] = max(@stars(id), game.stars())
  }

  if @attempts.size <= most_attempts { return }
  off_timetable = @attempts.keys().filter(other => other != key and not is_timetabled(other))
  if off_timetable.first() is some(oldest) { @attempts.retain((other, _) => other != oldest) }
}

// For an attempt that has moved to the shelf.
pub fn Progress.forget(edit self, id: ClassId) {
  claim identical(@best, old @best) and @attempt_at(id) is none
  claim every other, attempt in old @attempts {
    other == id.key() or @attempts.get(other) == attempt
  }

  key = id.key()
  @attempts.retain((other, _) => other != key)
}

fn is_timetabled(key: Str) -> Bool { ClassId.parse(key) is some(:timetabled(_)) }

// The first class on the timetable that hasn't been finished, if there is one.
pub fn Progress.next_class(self) -> ClassId? {
  ClassId.timetable().first_where(id => @stars(id) == 0)
}

pub fn Progress.total_stars(self) -> Int { ClassId.timetable().sum(id => Int(@stars(id))) }
