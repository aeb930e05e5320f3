// Keeps the player's progress and settings in the browser.
import json { Json }
import storage
import ./rules/catalogue { ClassId }
import ./rules/game { Game }
import ./rules/progress { Progress }

pub data Settings { shows_names: Bool = false, has_sound: Bool = true }
Settings is Json

live progress_slot = storage.slot("progress", Progress())
live settings_slot = storage.slot("settings", Settings {})

pub live progress = @progress_slot.value
pub live settings = @settings_slot.value

pub fn record(id: ClassId, game: Game) { @progress_slot.change(it => it.record(id, game)) }

pub fn toggle_names() {
  @settings_slot.change(it => it.shows_names = not it.shows_names)
}

pub fn toggle_sound() { @settings_slot.change(it => it.has_sound = not it.has_sound) }
