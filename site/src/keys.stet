import widgets/shortcuts { Command }
import ./rules/game { Move }

pub const commands: List<Command<Move>> = [
  Command { id: Move.put_back, label: "Cancel the pick", keys: "escape" },
  Command { id: Move.undo, label: "Undo", keys: "mod+z" },
  Command { id: Move.redo, label: "Redo", keys: "mod+shift+z" },
]
