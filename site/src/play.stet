// What the map and the desk work on, which is the open puzzle, or else the town.
import ./game
import ./language/words { Tile, all_tiles }
import ./puzzles/attempts
import ./puzzling
import ./town/editor { Carried }
import ./town/scenes { scenes_of }
import ./town/streets { Cell, Spot, Street, cells_of }
import ./town/survey { survey_some_streets }

pub live is_town = puzzling.current is none

pub live streets: List<Street> = if @is_town { Street.all } else { [attempts.street] }
pub live cells = cells_of(@streets)

pub fn spots_in(cell: Cell) -> List<Spot> { cell.spots().filter(spot => @streets.has(spot.street)) }

pub live editor = puzzling.attempt?.editor() else game.editor

// A tile that's being held over a cell. What's shown is what that drop would leave, unless it would
// be refused.
var trial: (Carried, Cell)? = none

pub fn try_out(drop: (Carried, Cell)?) { @trial = drop }

pub live shown_attempt = puzzling.attempt.map(laid => {
  (tile, cell) = @trial else return laid
  laid.dropping(tile, cell) catch _ { laid }
})

live shown_in_town = if @trial is some((tile, cell)) {
  game.editor.dropping(tile, cell) catch _ { game.editor }
} else {
  game.editor
}

// The board is a step of its own, so that moving the cursor doesn't rebuild the town.
live town_board = @shown_in_town.board
pub live shown_town = game.town.rebuilt(@town_board)

pub live shown = @shown_attempt?.editor() else @shown_in_town
pub live board = @shown.board
pub live readings = survey_some_streets(@board, @streets)
pub live scenes = scenes_of(@readings, streets: @streets)

pub live tray =
  all_tiles.filter(tile => if @is_town { game.town.has_tile(tile) } else { tile is :mark(_) })

pub live can_undo = if @is_town { game.history.can_undo() } else { puzzling.can_undo }
pub live can_redo = if @is_town { game.history.can_redo() } else { puzzling.can_redo }

pub fn lay(tiles: [Tile]) -> ignorable Bool {
  if @is_town { game.lay(tiles) } else { puzzling.change(it => it.lay(tiles)) }
}

pub fn remove() {
  if @is_town { game.remove() } else { puzzling.change(it => it.remove()) }
}

pub fn pick(cell: Cell) {
  if @is_town { game.pick(cell) } else { puzzling.change(it => it.pick(cell)) }
}

pub fn step(right: Int, down: Int) {
  if @is_town { game.step(right, down) } else { puzzling.change(it => it.step(right, down)) }
}

pub fn put_back(tile: Carried) {
  if @is_town { game.put_back(tile) } else { puzzling.change(it => it.put_back(tile)) }
}

pub fn drop_on(tile: Carried, cell: Cell) {
  if @is_town {
    game.drop_on(tile, cell)
  } else {
    puzzling.change(it => it = it.dropping(tile, cell))
  }
}

pub fn undo_move() {
  if @is_town { game.undo_move() } else { puzzling.undo_move() }
}

pub fn redo_move() {
  if @is_town { game.redo_move() } else { puzzling.redo_move() }
}
