import ../language/words { spell }
import ./board { StreetFull }
import ./samples { board_filled_with, board_of }
import ./streets { paved_cells }

fn editor_of(text: Str) -> Editor {
  var editor = Editor { board: Board(), cursor: Spot { street: :high, at: 0 } }
  editor.lay(spell(text))
  editor
}

fn on_high_street(column: Int) -> Cell { Cell { column, row: 4 } }

test "Remove takes back a comma that was just slipped in" {
  var editor = editor_of("giant duck house")
  editor.pick(on_high_street(2))
  editor.lay(spell(","))
  expect editor.board == editor_of("giant duck, house").board
  editor.remove()
  expect editor.board == editor_of("giant duck house").board
}

test "Remove takes a picked tile, and the rest stay put if it was the first" {
  var editor = editor_of("giant duck house")
  editor.pick(on_high_street(0))
  editor.remove()
  editor.remove()
  expect editor.board == board_of([(:high, 1, "duck house")])
}

test "tiles laid one by one at the end of a street stay in order" {
  var editor = editor_of("")
  editor.pick(on_high_street(14))
  for tile in spell("red boat!") { editor.lay([tile]) }
  editor.remove()
  expect editor.board == board_of([(:high, 12, "red boat")])
}

test "the cursor turns at a crossing, hops between streets, and stops at the edge" {
  var editor = editor_of("")
  editor.pick(on_high_street(4))
  expect editor.cursor == Spot { street: :high, at: 4 }
  editor.pick(on_high_street(4))
  expect editor.cursor == Spot { street: :lane, at: 2 }
  editor.step(0, 1)
  editor.step(1, 0)
  editor.step(1, 0)
  expect editor.cursor == Spot { street: :alley, at: 3 }
}

test "a comma can be carried along its run, either way" {
  (early, late) = (editor_of("giant, duck house"), editor_of("giant duck, house"))
  tile = Tile.mark(:comma)
  expect early.dropping(Carried { tile, from: on_high_street(1) }, on_high_street(2)).board
    == late.board
  expect late.dropping(Carried { tile, from: on_high_street(2) }, on_high_street(1)).board
    == early.board
}

test "a comma goes in and out of a run that reads down, at a crossing that only it uses" {
  (one, two) =
    (board_of([(:lane, 0, "giant duck house")]), board_of([(:lane, 0, "giant duck, house")]))
  (crossing, tile) = (on_high_street(4), Tile.mark(:comma))
  var editor = Editor { ..editor_of(""), board: one }
  expect editor.dropping(Carried { tile }, crossing).board == two
  editor.pick(crossing)
  editor.lay([tile])
  expect editor.board == two

  editor = Editor { ..editor_of(""), board: two }
  editor.put_back(Carried { tile, from: crossing })
  expect editor.board == one
}

test "a tile that went while it was being carried is neither dropped nor put back" {
  var editor = editor_of("duck house")
  gone = Carried { tile: :noun(:cat), from: on_high_street(0) }
  editor.put_back(gone)
  expect editor.dropping(gone, on_high_street(5)) == editor_of("duck house")
}

test "a full street refuses a tile from another, but its own can still be moved" {
  var editor = editor_of("cat " + "duck ".repeat(14))
  from = Cell { column: 0, row: 9 }
  editor.pick(from)
  editor.lay(spell("dog"))
  expect editor.dropping(Carried { tile: :noun(:dog), from }, on_high_street(3)) fails StreetFull {}

  moved = editor.dropping(Carried { tile: :noun(:cat), from: on_high_street(0) }, on_high_street(3))
  expect moved.board
    == board_of([(:high, 0, "duck duck cat " + "duck ".repeat(12)), (:comma, 0, "dog")])
}

type Stride = Int where -1 <= it <= 1

// A number chooses one of the paved cells.
type Move = lay(Tile) | remove | pick(u8) | step(Stride, Stride) | drag(u8, u8) | put_back(u8)

fn paved(number: u8) -> Cell { paved_cells[Int(number) % paved_cells.size] }

fn faces_on(board: Board) -> List<Text> {
  paved_cells.filter_map(cell => board.tile(cell)?.face()).sorted()
}

// The claims say nothing of a move that panics, as one might after the move before it.
test "any moves, on any board, leave just the tiles that were laid and not removed" (
  pattern: List<Tile?>,
  moves: List<Move>,
) {
  var editor = Editor { board: board_filled_with(pattern), cursor: Spot { street: :high, at: 14 } }
  var faces = faces_on(editor.board)
  for move in moves {
    var removed: Tile? = none
    match move {
      :lay(tile) => {
        editor.lay([tile]) catch _ { continue }
        faces.push(tile.face())
      }
      :remove => {
        if editor.removable() is some(spot) { removed = editor.board.tile(spot.cell()) }
        editor.remove()
      }
      :pick(number) => editor.pick(paved(number))
      :step(right, down) => editor.step(right, down)
      :drag(from, to) => {
        tile = editor.board.tile(paved(from)) else continue
        editor = editor.dropping(Carried { tile, from: paved(from) }, paved(to)) catch _ {
          continue
        }
      }
      :put_back(from) => {
        removed = editor.board.tile(paved(from))
        if removed is some(tile) { editor.put_back(Carried { tile, from: paved(from) }) }
      }
    }

    if removed is some(tile) {
      _ = faces.remove(faces.find(tile.face()) else panic("it was laid"))
    }

    expect faces_on(editor.board) == faces.sorted()
  }
}
