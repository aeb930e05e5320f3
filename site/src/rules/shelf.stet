// My classes: the home-made ones that have been kept, each with its own stars and its attempt.
import json { Json }
import ./attempts { Attempt }
import ./design { Design }
import ./game { Game, Stars }

pub const most_kept = 20

// The par is saved so that listing the classes needs no search. Opening one checks it afresh.
pub data Kept { title: Text, par: Size, stars: Stars = 0, attempt: Attempt? = none }
pub Kept is Json

pub type Shelf { pub readonly classes: Map<Design, Kept> = Map() }
  claim @classes.size <= 20

pub Shelf is Json

pub fn Shelf.new() -> Shelf { Shelf {} }

pub fn Shelf.stars(self, design: Design) -> Stars { @classes.get(design)?.stars else 0 }

pub data NoRoom {}
pub data NotKept {}

// Keeps a class, in place of the one that it was edited from, if any.
pub fn Shelf.keep(edit self, design: Design, kept: Kept, edited_from: Design?) {
  spec before = old @classes
  claim succeeds
    == (before.size < 20 or before.has(design) or (edited_from is some(was) and before.has(was)))
  claim if fails { identical(self, old self) }

  // Keeping a class again changes its title and may raise its stars. A new one takes nothing from
  // any other.
  claim if succeeds {
    @classes.get(design)
      == if before.get(design) is some(was) {
        Kept { ..was, title: kept.title, stars: max(was.stars, kept.stars) }
      } else {
        kept
      }
  }

  // The one that was edited goes, and no other is touched or added.
  claim every other: Design {
    other == design
      or if succeeds and edited_from == other {
        not @classes.has(other)
      } else {
        @classes.get(other) == before.get(other)
      }
  }

  if edited_from is some(original) and original != design { @delete(original) }
  if edit @classes.get(design) is some(already) {
    already.title = kept.title
    already.stars = max(already.stars, kept.stars)
    return
  }

  if @classes.size >= most_kept { fail NoRoom {} }
  @classes[design] = kept
}

pub fn Shelf.delete(edit self, design: Design) {
  claim not @classes.has(design)
  claim every other: Design {
    other == design or @classes.get(other) == (old @classes).get(other)
  }

  if @classes.has(design) { @classes.retain((other, _) => other != design) }
}

pub fn Shelf.record(edit self, design: Design, game: Game) {
  claim succeeds == (old @classes).has(design)
  claim if (old @classes).get(design) is some(was) {
    @classes.get(design) == Kept {
      ..was,
      stars: max(was.stars, game.stars()),
      attempt: attempts.updated(was.attempt, game),
    }
  } else {
    identical(self, old self)
  }

  claim every other: Design {
    other == design or @classes.get(other) == (old @classes).get(other)
  }

  edit kept = @classes.get(design) else fail NotKept {}
  kept.stars = max(kept.stars, game.stars())
  kept.attempt = attempts.updated(kept.attempt, game)
}
