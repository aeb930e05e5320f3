// The best stars that home-made classes have earned in one tab, which are waiting for Keep.
import ./design { Design }
import ./game { Game, Stars }
import ./shelf { Shelf }

pub type Earnings { best: Map<Design, Stars> = Map() }

pub fn Earnings.new() -> Earnings { Earnings {} }

pub fn Earnings.stars(self, design: Design) -> Stars { @best.get(design) else 0 }

pub fn Earnings.record(edit self, design: Design, game: Game) {
  claim @stars(design) == max(old @stars(design), game.stars())
  claim every other: Design { other == design or @stars(other) == (old self).stars(other) }

  if game.stars() > @stars(design) { @best[design] = game.stars() }
}

pub fn Earnings.forget(edit self, design: Design) {
  claim every other: Design {
    @stars(other) == if other == design { 0 } else { (old self).stars(other) }
  }

  @best.retain((other, _) => other != design)
}

// Stars that have reached the shelf are left to it, so that they go when the class does.
pub fn Earnings.hand_over(edit self, shelf: Shelf) {
  claim every design: Design {
    @stars(design)
      == if (old self).stars(design) > shelf.stars(design) { (old self).stars(design) } else { 0 }
  }

  @best.retain((design, stars) => stars > shelf.stars(design))
}
