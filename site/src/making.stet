// Making, keeping and deleting classes. The one that's in the maker outlasts the form, so that Back
// returns to it after a trial.
import router
import widgets/dialog
import widgets/toasts
import ./going
import ./rules/catalogue { ClassId }
import ./rules/design { Design, Sleeper }
import ./rules/home_made { HomeMade }
import ./rules/lesson { Lesson }
import ./rules/progress { Stars }
import ./rules/shelf { most_kept }
import ./saved

const blank = HomeMade {
  design: Design { pupils: [Sleeper {}, Sleeper {}], teachers: [""], goggles: 1 },
}

pub var typed = blank
pub live class = HomeMade { ..@typed, design: @typed.design.tidied() }

// The kept class that keeping this one would replace.
var edited_from: Design? = none

// An edit's Play puts this in the address, since the same class may be open for another reason
// elsewhere in the history. It's random so that an address from before a reload doesn't match.
var trial_mark = ""

pub live original: HomeMade? = if @edited_from is some(design)
    and saved.shelf.classes.get(design) is some(kept) {
  HomeMade { design, title: kept.title }
} else {
  none
}

// It counts the classes that have been put in the form, which starts over for each.
pub var sitting = 0

pub fn change(make_change: fn(edit HomeMade)) { make_change(edit @typed) }

pub fn clear() {
  @typed = blank
  @edited_from = none
}

// A new class that hasn't been kept is left in the form, since it's nowhere else.
pub fn open_maker() {
  if @edited_from is not none or saved.shelf.classes.has(@class.design) { clear() }
  go_to_form()
}

pub fn open_to_edit(class: HomeMade) {
  @typed = class
  @edited_from = class.design
  @trial_mark = "{Random.below(1_000_000_000)}"
  go_to_form()
}

fn go_to_form() {
  @sitting += 1
  router.push("?make")
}

pub fn play() {
  id = ClassId.made(@class)
  if @edited_from is none { return going.open(id) }
  router.push("?class={id.code()}&trial={@trial_mark}")
}

// The lesson shows that the class has a par. The stars are those of a game that's on show.
pub fn keep(class: HomeMade, lesson: Lesson, stars: Stars = 0) {
  // An edited class may be tried out first, and kept from the classroom.
  is_from_form = router.query("make") is not none or router.query("trial") == @trial_mark
  replaced = if is_from_form and class == @class { copy @edited_from } else { none }
  is_another = replaced != class.design and saved.shelf.classes.has(class.design)
  match saved.keep(class, lesson, stars, replaced) {
    :kept => {
      // Editing goes on with the result, unless that's a class which the player never chose to
      // edit.
      if replaced is not none {
        @edited_from = if is_another { none } else { class.design }
      }

      toasts.show("Kept in My classes.", kind: :success, duration: 3s)
    }
    :no_room => toasts.show(
      "My classes is full, at {most_kept}. Delete one in the Timetable to make room.",
      kind: :error,
    )
    // The slot has told the player.
    :not_saved => {}
  }
}

pub action ask_to_delete(class: HomeMade) {
  skip if running

  is_sure = await dialog.confirm(
    "Delete “{class.shown_title()}”?",
    detail: "Its stars and any unfinished attempt go too. Links to it will still work.",
    accept: "Delete",
    is_destructive: true,
  )
  if is_sure { saved.delete(class.design) }
}
