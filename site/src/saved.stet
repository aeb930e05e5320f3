// Keeps the player's progress in the browser.
import storage
import ./rules/catalogue { ClassId }
import ./rules/game { Game }
import ./rules/progress { Progress }

live slot = storage.slot("progress", Progress())

pub live progress = @slot.value

pub fn record(id: ClassId, game: Game) { @slot.change(it => it.record(id, game)) }
