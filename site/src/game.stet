// The town's state, and the only ways to change it.
import storage
import ./keeping
import ./language/words { Tile }
import ./news
import ./town/board { Board }
import ./town/editor { Carried, Editor }
import ./town/opening { first_spot }
import ./town/streets { Cell, Spot }
import ./town/town { Town }

// Undo must not wipe out what was built in another tab.
live saved = storage.slot("town", Town(), on.outside_change: @history.clear())
pub live keeper = keeping.keeper(@saved, "The town")

// Homes are worked out afresh, since what was saved may be from another version of the page.
pub live town = @saved.value.rebuilt(@saved.value.board)

var cursor = first_spot
var is_picked = false
pub var history = keeping.new_history<Editor>()

pub live editor = Editor { board: @town.board, cursor: @cursor, is_picked: @is_picked }

// Returns false if the move is refused. All the streets count, since they share their crossings.
fn save(board: Board) -> Bool {
  if not @keeper.allows_move(it => it.board) { return false }

  before = copy @town
  @saved.set(before.rebuilt(board))
  text = @town.news_since(before)
  if not text.is_empty() { news.show(text) }
  true
}

fn save_and_apply(next: Editor) -> ignorable Bool {
  if next.board != @town.board and not save(next.board) { return false }
  @cursor = next.cursor
  @is_picked = next.is_picked
  true
}

// Makes a move, as one step for Undo.
fn commit(next: Editor) -> ignorable Bool {
  before = copy @editor
  if not save_and_apply(next) { return false }
  if next.board != before.board { @history.record(before) }
  true
}

// Returns false, and says why, if the tiles can't be laid.
pub fn lay(tiles: [Tile]) -> ignorable Bool {
  if tiles.first_where(tile => not @town.has_tile(tile)) is some(missing) {
    news.show("Nobody has brought “{missing.face()}” to town yet.")
    return false
  }

  var next = copy @editor
  next.lay(tiles) catch _ {
    news.show("There's no room for that on {@editor.cursor.street.title}.")
    return false
  }

  commit(next)
}

fn change(move: fn(edit Editor)) {
  var next = copy @editor
  move(edit next)
  commit(next)
}

pub fn remove() { change(it => it.remove()) }
pub fn pick(cell: Cell) { change(it => it.pick(cell)) }
pub fn step(right: Int, down: Int) { change(it => it.step(right, down)) }
pub fn put_back(tile: Carried) { change(it => it.put_back(tile)) }

pub fn visit(home: Spot) {
  save_and_apply(Editor { ..@editor, cursor: home, is_picked: true })
}

pub fn drop_on(tile: Carried, cell: Cell) {
  commit(@editor.dropping(tile, cell)) catch _ { news.show("That street is full.") }
}

pub fn undo_move() {
  var next = copy @editor
  if @history.undo(edit next) { save_and_apply(next) }
}

pub fn redo_move() {
  var next = copy @editor
  if @history.redo(edit next) { save_and_apply(next) }
}

pub fn clear_streets() { change(it => it.board = Board()) }

pub fn set_all_tiles(is_on: Bool) {
  if not @keeper.discovers_loss() { @saved.change(it => it.has_all_tiles = is_on) }
}

pub fn start_over() {
  @saved.set(Town())
  @history.clear()
  @cursor = first_spot
  @is_picked = false
}
