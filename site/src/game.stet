// The town's state, and the only ways to change it.
import storage
import extra/undo
import ./language/words { Tile }
import ./news
import ./town/board { Board }
import ./town/editor { Carried, Editor }
import ./town/opening { first_spot }
import ./town/streets { Cell, Spot }
import ./town/town { Town }

// Undo must not wipe out what was built in another tab.
live saved = storage.slot("town", Town(), on.outside_change: @history.clear())

// The player is told for as long as a new town stands in for a save that can't be read.
var is_loss_dismissed = false
pub live reports_loss = @saved.is_unreadable and @saved.found is none and not @is_loss_dismissed

pub fn dismiss_loss() { @is_loss_dismissed = true }

// Homes are worked out afresh, since what was saved may be from another version of the page.
pub live town = @saved.value.rebuilt(@saved.value.board)

var cursor = first_spot
var is_picked = false
pub var history = undo.History<Editor>.new(max_steps: 200)

pub live editor = Editor { board: @town.board, cursor: @cursor, is_picked: @is_picked }

// A tile that's being held over a cell. What's drawn is the town as that drop would leave it.
var trial: (Carried, Cell)? = none

pub live shown = if @trial is some((tile, cell)) {
  @editor.dropping(tile, cell) catch _ { @editor }
} else {
  @editor
}

pub live shown_town = @town.rebuilt(@board)
live board = @shown.board

// Reads the newest save, and returns true if it has only now turned out to be unreadable. Writing
// over it at once would leave the player untold.
fn discovers_loss() -> Bool {
  was_reported = @reports_loss
  @saved.read_again()
  @reports_loss and not was_reported
}

// A tab that was asleep hasn't heard what the others saved. Its move was meant for streets that
// are gone, so it catches up instead, and this returns false.
fn save(board: Board) -> Bool {
  seen = copy @town.board
  if discovers_loss() { return false }
  if @town.board != seen {
    news.show("The town was changed in another tab. Have a look, and then try again.")
    return false
  }

  before = copy @town
  @saved.set(before.rebuilt(board))
  text = @town.news_since(before)
  if not text.is_empty() { news.show(text) }
  true
}

fn show(next: Editor) -> ignorable Bool {
  if next.board != @town.board and not save(next.board) { return false }
  @cursor = next.cursor
  @is_picked = next.is_picked
  true
}

// Makes a move, as one step for Undo.
fn commit(next: Editor) -> ignorable Bool {
  before = copy @editor
  if not show(next) { return false }
  if next.board != before.board { @history.record(before) }
  true
}

// Returns false, and says why, if the tiles can't be laid.
pub fn lay(tiles: [Tile]) -> ignorable Bool {
  if tiles.first_where(tile => not @town.has_tile(tile)) is some(missing) {
    news.show("Nobody has brought “{missing.face()}” to town yet.")
    return false
  }

  var next = copy @editor
  next.lay(tiles) catch _ {
    news.show("There's no room for that on {@editor.cursor.street.title}.")
    return false
  }

  commit(next)
}

fn change(move: fn(edit Editor)) {
  var next = copy @editor
  move(edit next)
  commit(next)
}

pub fn remove() { change(it => it.remove()) }
pub fn pick(cell: Cell) { change(it => it.pick(cell)) }
pub fn step(right: Int, down: Int) { change(it => it.step(right, down)) }
pub fn visit(home: Spot) { show(Editor { ..@editor, cursor: home, is_picked: true }) }
pub fn put_back(tile: Carried) { change(it => it.put_back(tile)) }
pub fn try_out(drop: (Carried, Cell)?) { @trial = drop }

pub fn drop_on(tile: Carried, cell: Cell) {
  commit(@editor.dropping(tile, cell)) catch _ { news.show("That street is full.") }
}

pub fn undo_move() {
  var next = copy @editor
  if @history.undo(edit next) { show(next) }
}

pub fn redo_move() {
  var next = copy @editor
  if @history.redo(edit next) { show(next) }
}

pub fn clear_streets() { change(it => it.board = Board()) }

pub fn set_all_tiles(is_on: Bool) {
  if not discovers_loss() { @saved.change(it => it.has_all_tiles = is_on) }
}

pub fn start_over() {
  @saved.set(Town())
  @history.clear()
  @cursor = first_spot
  @is_picked = false
}
