// Making, keeping and deleting classes. What's in the maker outlasts the form, so that Back
// returns to it after a trial.
import router
import widgets/dialog
import widgets/toasts
import ./going
import ./rules/catalogue { ClassId }
import ./rules/drafts { Drafts, Form, Place }
import ./rules/home_made { HomeMade }
import ./rules/lesson { Lesson }
import ./rules/shelf { most_kept }
import ./saved

var drafts = Drafts()

// The address says where the player is, so that Back finds the form or the trial that was left.
live place: Place = if router.query("edit") is not none {
  :form(:editing)
} else if router.query("make") is not none {
  :form(:making)
} else if router.query("trial") is some(mark) {
  :trial(mark)
} else {
  :elsewhere
}

// It's none outside the maker.
pub live form: Form? = if @place is :form(open) { open } else { none }

// The maker starts over whenever this changes, which is at each press of Make a class or Edit.
pub var sitting = 0

pub live typed = @drafts.revision_at(@place)?.typed else @drafts.new_class
pub live class = @typed.tidied()

// The kept class that's being edited, as My classes has it.
pub live original: HomeMade? = if @drafts.revision_at(@place)?.original is some(design)
    and saved.shelf.classes.get(design) is some(kept) {
  HomeMade { design, title: kept.title }
} else {
  none
}

// The address can outlast its edit, as after a reload, or when any tab deletes the class. The form
// is then "Make a class", and its place in the history must say so.
task leave_ended_edit {
  run while @form == :editing and @original is none

  @drafts.end_edit()
  router.replace("?make")
}

pub fn change(make_change: fn(edit HomeMade)) {
  open = @form else return
  var changed = copy @typed
  make_change(edit changed)
  @drafts.write(open, changed)
}

pub fn clear() {
  if @form is some(open) { @drafts.clear(open) }
}

pub fn open_maker() {
  @drafts.move_on(saved.shelf)
  @sitting += 1
  router.push("?make")
}

pub fn open_to_edit(class: HomeMade) {
  // It's random, so that a trial from before a reload doesn't have it.
  mark = "{Random.below(1_000_000_000)}"
  @drafts.begin_edit(class, mark, saved.shelf)
  @sitting += 1
  router.push("?edit")
}

pub fn play() {
  id = ClassId.made(@class)
  mark = @drafts.revision_at(@place)?.mark else return going.open(id)
  router.push("?class={id.code()}&trial={mark}")
}

// This is Keep in a form and in a classroom. The lesson shows that the class has a par.
pub fn keep(class: HomeMade, lesson: Lesson) {
  was_on_shelf = saved.shelf.classes.has(class.design)
  match saved.keep(class, lesson, @drafts.replaced_by(class, @place)) {
    :kept => {
      @drafts.note_kept(class, @place, was_on_shelf)
      toasts.show("Kept in My classes.", kind: :success, duration: 3s)
    }
    :no_room => toasts.show(
      "My classes is full, at {most_kept}. Delete one in the Timetable to make room.",
      kind: :error,
    )
    // The slot has told the player.
    :not_saved => {}
  }
}

pub action ask_to_delete(class: HomeMade) {
  skip if running

  is_sure = await dialog.confirm(
    "Delete “{class.shown_title()}”?",
    detail: "Its stars and any unfinished attempt go too. Links to it will still work.",
    accept: "Delete",
    is_destructive: true,
  )
  if is_sure { saved.delete(class.design) }
}
