// The keyboard's shortcuts, and whether a key is being held.
import widgets/shortcuts { Command }
import ./dragging
import ./game
import ./rules/garden { Way }
import ./rules/plant
import ./saving
import ./undoing

pub type Action =
  | nudge(Way)
  | lean(steps: Int)
  | wick
  | select(step: Int)
  | pause
  | put_back
  | undo
  | help

// The arrows are only taken while the picture has the focus, so they still work a slider or scroll.
pub live in_picture: List<Command<Action>> = [
  Command { id: Action.nudge(:left), label: "Move the plant left", keys: "left" },
  Command { id: Action.nudge(:right), label: "Move it right", keys: "right" },
  Command { id: Action.nudge(:up), label: "Move it up a limb", keys: "up" },
  Command { id: Action.nudge(:down), label: "Move it down a limb", keys: "down" },
]

pub live anywhere: List<Command<Action>> = [
  Command { id: Action.lean(-1), label: "Tilt it left", keys: "q" },
  Command { id: Action.lean(1), label: "Tilt it right", keys: "e" },
  Command { id: Action.wick, label: "Hang a wick on it, or take it off", keys: "w" },
  Command { id: Action.undo, label: "Undo the latest change", keys: "z" },
  Command { id: Action.undo, label: "Another way to undo", keys: "mod+z" },
  Command { id: Action.select(1), label: "Select the next pool", keys: "n" },
  Command { id: Action.select(-1), label: "Select the one before", keys: "b" },
  Command { id: Action.pause, label: "Pause or play", keys: "p" },
  Command { id: Action.put_back, label: "Call off a drag", keys: "escape" },
  Command { id: Action.help, label: "Show this help", keys: "?" },
]

pub live all = @in_picture + @anywhere

var listener = shortcuts.Listener()

// A key that's held also presses the button, or steps the slider or the list, that has the focus.
pub var is_repeating = false

pub fn press(event: KeyEvent, commands: [Command<Action>]) {
  // Shift and its like repeat too on some systems, but they press nothing.
  if shortcuts.keys_of(event) is not none { @is_repeating = event.repeat }

  // The list of kinds counts as a text field, but nothing on this page takes typing.
  chosen = @listener.press(KeyEvent { ..event, in_text_field: false }, commands) else return
  match chosen {
    :nudge(way) => game.nudge(way)
    :lean(steps) => game.tilt(game.selected, game.selected_plant.tilt + steps * plant.tilt_step)
    :wick => if not event.repeat { game.toggle_wick() }
    :select(step) => game.select_next(step)
    :pause => saving.toggle_pause()
    :put_back => dragging.put_back()
    :undo => undoing.undo()
    :help => game.open(:help)
  }
}

pub fn release() { @is_repeating = false }

// Keeps a closed list from picking the choice that begins with a letter. Space still opens it.
pub fn stop_picking_by_letter(event: KeyEvent) {
  is_letter = event.key.char_count() == 1 and event.key != " "
  if is_letter and not (event.ctrl or event.meta or event.alt) { event.prevent_default() }
}
