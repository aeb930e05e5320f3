// Making, keeping and deleting classes. What's in the maker outlasts the form, so that Back
// returns to it after a trial.
import router
import widgets/dialog
import widgets/toasts
import ./going
import ./rules/catalogue { ClassId }
import ./rules/design { Design }
import ./rules/drafts { Drafts, Form }
import ./rules/home_made { HomeMade }
import ./rules/lesson { Lesson }
import ./rules/shelf { most_kept }
import ./saved

var drafts = Drafts()

// The address says which form is on show, so that Back finds the one that was left.
pub live form: Form = if router.query("edit") is none { :making } else { :editing }
live revision = if @form == :editing { @drafts.revision } else { none }

pub live typed = @revision?.typed else @drafts.new_class
pub live class = @typed.tidied()

// The kept class that keeping the one in the form would replace.
pub live original: HomeMade? = if @revision?.original is some(design)
    and saved.shelf.classes.get(design) is some(kept) {
  HomeMade { design, title: kept.title }
} else {
  none
}

// An edit's Play puts this in the address, since the same class may be open for another reason
// elsewhere in the history. It's random so that an address from before a reload doesn't match.
var trial_mark = ""

// It counts the classes that have been put in the form, which starts over for each.
pub var sitting = 0

// With nothing to replace, the form is "Make a class", and its place in the history must say so.
task leave_ended_edit {
  run while @form == :editing and @original is none

  @drafts.end_edit()
  router.replace("?make")
}

pub fn change(make_change: fn(edit HomeMade)) {
  var changed = copy @typed
  make_change(edit changed)
  @drafts.write(@form, changed)
}

pub fn clear() { @drafts.clear(@form) }

pub fn open_maker() {
  @drafts.move_on(saved.shelf)
  @sitting += 1
  router.push("?make")
}

pub fn open_to_edit(class: HomeMade) {
  @drafts.begin_edit(class, saved.shelf)
  @trial_mark = "{Random.below(1_000_000_000)}"
  @sitting += 1
  router.push("?edit")
}

pub fn play() {
  id = ClassId.made(@class)
  if @form == :making { return going.open(id) }
  router.push("?class={id.code()}&trial={@trial_mark}")
}

// An edit is kept from its form, or from the game that the form's Play opened.
fn replaced_by(class: HomeMade) -> Design? {
  if @form == :making and router.query("trial") != @trial_mark { return none }
  begun = try @drafts.revision
  if begun.typed.tidied() == class { begun.original } else { none }
}

// The lesson shows that the class has a par.
pub fn keep(class: HomeMade, lesson: Lesson) {
  replaced = replaced_by(class)
  is_another = replaced != class.design and saved.shelf.classes.has(class.design)
  match saved.keep(class, lesson, replaced) {
    :kept => {
      // Editing goes on with the result, unless that's a class which the player never chose to
      // edit.
      if replaced is not none {
        if is_another { @drafts.end_edit() } else { @drafts.go_on_editing(class.design) }
      }

      @drafts.note_kept(class)
      toasts.show("Kept in My classes.", kind: :success, duration: 3s)
    }
    :no_room => toasts.show(
      "My classes is full, at {most_kept}. Delete one in the Timetable to make room.",
      kind: :error,
    )
    // The slot has told the player.
    :not_saved => {}
  }
}

pub action ask_to_delete(class: HomeMade) {
  skip if running

  is_sure = await dialog.confirm(
    "Delete “{class.shown_title()}”?",
    detail: "Its stars and any unfinished attempt go too. Links to it will still work.",
    accept: "Delete",
    is_destructive: true,
  )
  if is_sure { saved.delete(class.design) }
}
