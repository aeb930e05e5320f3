// Keeps the player's progress and settings in the browser.
import json { Json }
import storage
import ./rules/attempts { Attempt }
import ./rules/catalogue { ClassId }
import ./rules/design { Design }
import ./rules/game { Game }
import ./rules/home_made { HomeMade }
import ./rules/lesson { Lesson }
import ./rules/progress { Progress, Stars }
import ./rules/shelf { Kept, Shelf }

pub data Settings { shows_names: Bool = false, has_sound: Bool = true }
Settings is Json

live progress_slot = storage.slot("progress", Progress())
live settings_slot = storage.slot("settings", Settings {})

// These are apart from "progress", which an older page may still save without them.
live shelf_slot = storage.slot("my-classes", Shelf())

pub live progress = @progress_slot.value
pub live settings = @settings_slot.value
pub live shelf = @shelf_slot.value

pub fn attempt_at(id: ClassId) -> Attempt? {
  if id is :made(class) and @shelf.classes.get(class.design) is some(kept) { return kept.attempt }
  @progress.attempt_at(id)
}

// It's the newest shelf that says whether a class is kept, since another tab may have just kept it.
pub fn record(id: ClassId, game: Game) {
  :made(class) = id else return record_unkept(id, game)
  @shelf_slot.change(it => it.record(class.design, game)) catch _ { record_unkept(id, game) }
}

fn record_unkept(id: ClassId, game: Game) { @progress_slot.change(it => it.record(id, game)) }

pub type Keeping = kept | no_room | not_saved

// An attempt that was begun before the class was kept moves to the shelf with it.
pub fn keep(class: HomeMade, lesson: Lesson, stars: Stars, edited_from: Design?) -> Keeping {
  id = ClassId.made(class)
  kept = Kept { title: class.title, par: lesson.par(), stars, attempt: @progress.attempt_at(id) }
  @shelf_slot.change(it => it.keep(class.design, kept, edited_from)) catch _ { return :no_room }
  if @shelf_slot.has_failed { return :not_saved }
  @progress_slot.change(it => it.forget(id))
  :kept
}

pub fn delete(design: Design) { @shelf_slot.change(it => it.delete(design)) }

pub fn toggle_names() {
  @settings_slot.change(it => it.shows_names = not it.shows_names)
}

pub fn toggle_sound() { @settings_slot.change(it => it.has_sound = not it.has_sound) }
