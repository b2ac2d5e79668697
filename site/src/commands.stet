// The keyboard's shortcuts.
import widgets/shortcuts { Command }
import ./burn
import ./hand
import ./history
import ./pointer
import ./rules/aiming { Direction }

pub type Action = nudge(Direction) | unload | deselect | undo | redo | toggle_heat

pub const commands: List<Command<Action>> = [
  Command { id: :nudge(:left), label: "Move left", keys: "left" },
  Command { id: :nudge(:right), label: "Move right", keys: "right" },
  Command { id: :nudge(:up), label: "Move up", keys: "up" },
  Command { id: :nudge(:down), label: "Move down", keys: "down" },
  Command { id: :unload, label: "Back to the rack", keys: "delete" },
  Command { id: :unload, label: "Back to the rack", keys: "backspace" },
  Command { id: :deselect, label: "Let go", keys: "escape" },
  Command { id: :undo, label: "Undo", keys: "mod+z" },
  Command { id: :redo, label: "Redo", keys: "mod+shift+z" },
  Command { id: :toggle_heat, label: "Show or hide the heat", keys: "h" },
]

pub var shows_heat = true

var listener = shortcuts.Listener()

// A key that has nothing to do is left to the browser, so that the arrows still scroll.
pub fn press(event: KeyEvent) {
  available = commands.filter(command => is_available(command.id))
  if @listener.press(event, available) is some(action) { run(action) }
}

pub fn is_available(action: Action) -> Bool {
  if burn.firing is not none { return false }
  has_piece = hand.held is not none or hand.selected is not none
  match action {
    :nudge(_) | :unload => has_piece and pointer.dragged_to is none
    :deselect => has_piece
    :undo => history.can_undo
    :redo => history.can_redo
    :toggle_heat => true
  }
}

pub fn run(action: Action) {
  match action {
    :nudge(direction) => hand.nudge(direction)
    :unload => hand.unload()
    :deselect => drop_everything()
    :undo => {
      drop_everything()
      history.undo()
    }
    :redo => {
      drop_everything()
      history.redo()
    }
    :toggle_heat => @shows_heat = not @shows_heat
  }
}

pub fn drop_everything() {
  pointer.cancel()
  hand.clear()
}
