// The class that's in the maker. It outlasts the form, so that Back returns to it after a trial.
import router
import widgets/toasts
import ./rules/design { Design, Sleeper }
import ./rules/home_made { HomeMade }
import ./rules/lesson { Lesson }
import ./rules/progress { Stars }
import ./rules/shelf { most_kept }
import ./saved

const blank = HomeMade {
  design: Design { pupils: [Sleeper {}, Sleeper {}], teachers: [""], goggles: 1 },
}

pub var typed = blank
pub live class = HomeMade { ..@typed, design: @typed.design.tidied() }

pub fn change(make_change: fn(edit HomeMade)) { make_change(edit @typed) }

pub fn clear() { @typed = blank }

pub fn open_maker() { router.push("?make") }

// The lesson shows that the class has a par. The stars are those of a game that's on show.
pub fn keep(class: HomeMade, lesson: Lesson, stars: Stars = 0) {
  match saved.keep(class, lesson, stars, none) {
    :kept => toasts.show("Kept in My classes, in the Timetable.", kind: :success)
    :no_room => toasts.show(
      "My classes is full, at {most_kept}. Delete one in the Timetable to make room.",
      kind: :error,
    )
    // The slot has told the player.
    :not_saved => {}
  }
}
