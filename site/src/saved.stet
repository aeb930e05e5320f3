// Keeps the player's progress and settings in the browser.
import json { Json }
import storage
import ./rules/attempts { Attempt }
import ./rules/catalogue { ClassId }
import ./rules/design { Design }
import ./rules/earnings { Earnings }
import ./rules/game { Game }
import ./rules/home_made { HomeMade }
import ./rules/lesson { Lesson }
import ./rules/progress { Progress }
import ./rules/shelf { Kept, Shelf }

pub data Settings { shows_names: Bool = false, has_sound: Bool = true }
Settings is Json

live progress_slot = storage.slot("progress", Progress())
live settings_slot = storage.slot("settings", Settings {})

// These are apart from "progress", which an older page may still save without them.
live shelf_slot = storage.slot("my-classes", Shelf())

pub live progress = @progress_slot.value
pub live settings = @settings_slot.value
pub live shelf = @shelf_slot.value

// A class that isn't kept has nowhere to save its stars, so these last until the page is reloaded.
var earnings = Earnings()

task hand_over_stars {
  restart on @shelf

  @earnings.hand_over(@shelf)
}

pub fn attempt_at(id: ClassId) -> Attempt? {
  if id is :made(class) and @shelf.classes.get(class.design) is some(kept) { return kept.attempt }
  @progress.attempt_at(id)
}

// It's the newest shelf that says whether a class is kept, since another tab may have just kept it.
pub fn record(id: ClassId, game: Game) {
  :made(class) = id else return record_unkept(id, game)
  @earnings.record(class.design, game)
  @shelf_slot.change(it => it.record(class.design, game)) catch _ { record_unkept(id, game) }
}

fn record_unkept(id: ClassId, game: Game) { @progress_slot.change(it => it.record(id, game)) }

pub type Keeping = kept | no_room | not_saved

// An attempt or stars from before the class was kept move to the shelf with it.
pub fn keep(class: HomeMade, lesson: Lesson, edited_from: Design?) -> Keeping {
  id = ClassId.made(class)
  stars = @earnings.stars(class.design)
  kept = Kept { title: class.title, par: lesson.par(), stars, attempt: @progress.attempt_at(id) }
  @shelf_slot.change(it => it.keep(class.design, kept, edited_from)) catch _ { return :no_room }
  if @shelf_slot.has_failed { return :not_saved }
  @progress_slot.change(it => it.forget(id))
  if edited_from is some(original) and original != class.design { @earnings.forget(original) }
  :kept
}

pub fn delete(design: Design) {
  @shelf_slot.change(it => it.delete(design))
  @earnings.forget(design)
}

pub fn toggle_names() {
  @settings_slot.change(it => it.shows_names = not it.shows_names)
}

pub fn toggle_sound() { @settings_slot.change(it => it.has_sound = not it.has_sound) }
