// Keeps the player's stars, attempts, classes and settings in the browser. A class's stars and
// its attempt live here:
//
//   The class               Its best stars    Its attempt
//   On the timetable        Progress          Progress
//   A surprise              nowhere           Progress
//   Home-made, not kept     Earnings          Progress
//   Home-made and kept      Shelf             Shelf
//
// Progress and the Shelf are saved, and every tab shares them. Earnings are one tab's, until it's
// reloaded. Keep moves a class from the third row to the fourth.
import json { Json }
import storage
import ./rules/attempts { Attempt }
import ./rules/catalogue { ClassId }
import ./rules/design { Design }
import ./rules/earnings { Earnings }
import ./rules/game { Game }
import ./rules/home_made { HomeMade }
import ./rules/lesson { Lesson }
import ./rules/progress { Progress }
import ./rules/shelf { Kept, NoRoom, NotKept, Shelf }

pub data Settings { shows_names: Bool = false, has_sound: Bool = true }
Settings is Json

live progress_slot = storage.slot("progress", Progress())
live settings_slot = storage.slot("settings", Settings {})

// These are apart from "progress", which an older page may still save without them.
live shelf_slot = storage.slot("my-classes", Shelf())

pub live progress = @progress_slot.value
pub live settings = @settings_slot.value
pub live shelf = @shelf_slot.value

// Every home-made class's stars go to Earnings first, and stay there until the shelf has as many.
// So a tab can still keep its better score after another tab has kept the class.
var earnings = Earnings()

task hand_over_stars {
  restart on @shelf

  @earnings.hand_over(@shelf)
}

pub fn attempt_at(id: ClassId) -> Attempt? {
  if id is :made(class) and @shelf.classes.get(class.design) is some(kept) { return kept.attempt }
  @progress.attempt_at(id)
}

pub fn record(id: ClassId, game: Game) {
  if id is :made(class) {
    @earnings.record(class.design, game)
    if record_if_kept(class.design, game) { return }
  }

  @progress_slot.change(it => it.record(id, game))
}

// It asks the newest shelf and not `@shelf`, since another tab may have just kept the class.
fn record_if_kept(design: Design, game: Game) -> Bool {
  @shelf_slot.change(it => it.record(design, game)) catch NotKept(_) { return false }
  true
}

pub type Keeping = kept | no_room | not_saved

// An attempt or stars from before the class was kept move to the shelf with it.
pub fn keep(class: HomeMade, lesson: Lesson, edited_from: Design?) -> Keeping {
  id = ClassId.made(class)
  stars = @earnings.stars(class.design)
  kept = Kept { title: class.title, par: lesson.par(), stars, attempt: @progress.attempt_at(id) }
  @shelf_slot.change(it => it.keep(class.design, kept, edited_from)) catch NoRoom(_) {
    return :no_room
  }

  if @shelf_slot.has_failed { return :not_saved }
  @progress_slot.change(it => it.forget(id))
  if edited_from is some(original) and original != class.design { @earnings.forget(original) }
  :kept
}

pub fn delete(design: Design) {
  @shelf_slot.change(it => it.delete(design))
  @earnings.forget(design)
}

pub fn toggle_names() {
  @settings_slot.change(it => it.shows_names = not it.shows_names)
}

pub fn toggle_sound() { @settings_slot.change(it => it.has_sound = not it.has_sound) }
