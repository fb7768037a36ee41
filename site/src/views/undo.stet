// The button that names the latest change, and takes it back.
import icons { Icon }
import ../game
import ../undoing
import ../words

pub view UndoButton() {
  <button class="undo small" disabled={game.latest_change is none} on.click={undoing.undo()}>
    <Icon name={icons.undo_2}/>
    {game.latest_change.map(change => words.undo(change)) else "Undo"}
  </button>
}
