// The class that's in the maker. It outlasts the form, so that Back returns to it after a trial.
import router
import ./rules/design { Design, Sleeper }
import ./rules/home_made { HomeMade }

const blank = HomeMade {
  design: Design { pupils: [Sleeper {}, Sleeper {}], teachers: [""], goggles: 1 },
}

pub var typed = blank
pub live class = HomeMade { ..@typed, design: @typed.design.tidied() }

pub fn change(make_change: fn(edit HomeMade)) { make_change(edit @typed) }

pub fn clear() { @typed = blank }

pub fn open_maker() { router.push("?make") }
