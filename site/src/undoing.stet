// What a press of Undo does, whether it's the button or a key.
import ./game
import ./hand
import ./saving

pub fn undo() {
  // The page hears keys when nothing has the focus, which can happen in a dialog too.
  is_in_dialog = game.sheet is not none or saving.ask_to_start_over.running

  // There's no redo, so a key that's held undoes only one change.
  if is_in_dialog or hand.is_mid_gesture { return }
  game.undo()
}
