// The page's state, and the only ways to change it.
import extra/undo
import widgets/toasts
import ./language/words { Tile }
import ./town/editor { Editor }
import ./town/opening { first_board, first_spot }
import ./town/scenes { scenes_of }
import ./town/streets { Cell }
import ./town/survey { survey }

pub var editor = Editor { board: first_board, cursor: first_spot }
pub var history = undo.History<Editor>.new(max_steps: 200)

pub live board = @editor.board
pub live readings = survey(@board)
pub live scenes = scenes_of(@readings)

// Makes a move, as one step for Undo.
pub fn commit(take next: Editor) {
  if next.board != @editor.board { @history.record(@editor) }
  @editor = next
}

// Returns false, and says why, if the tiles don't fit.
pub fn lay(tiles: [Tile]) -> ignorable Bool {
  var next = @editor
  next.lay(tiles) catch _ {
    toasts.show("There's no room for that on {@editor.cursor.street.title}.")
    return false
  }

  commit(next)
  true
}

pub fn remove() {
  var next = @editor
  next.remove()
  commit(next)
}

pub fn pick(cell: Cell) { @editor.pick(cell) }
pub fn step(right: Int, down: Int) { @editor.step(right, down) }
pub fn undo_move() { @history.undo(edit @editor) }
pub fn redo_move() { @history.redo(edit @editor) }
