import ../language/words { spell }
import ./samples { board_of }

fn editor_of(text: Str) -> Editor {
  var editor = Editor { board: Board(), cursor: Spot { street: :high, at: 0 } }
  editor.lay(spell(text))
  editor
}

fn on_high_street(column: Int) -> Cell { Cell { column, row: 4 } }

test "Remove takes back a comma that was just slipped in" {
  var editor = editor_of("giant duck house")
  editor.pick(on_high_street(2))
  editor.lay(spell(","))
  expect editor.board == editor_of("giant duck, house").board
  editor.remove()
  expect editor.board == editor_of("giant duck house").board
}

test "Remove takes a picked tile, and the rest stay put if it was the first" {
  var editor = editor_of("giant duck house")
  editor.pick(on_high_street(0))
  editor.remove()
  editor.remove()
  expect editor.board == board_of([(:high, 1, "duck house")])
}

test "tiles laid one by one at the end of a street stay in order" {
  var editor = editor_of("")
  editor.pick(on_high_street(14))
  for tile in spell("red boat!") { editor.lay([tile]) }
  editor.remove()
  expect editor.board == board_of([(:high, 12, "red boat")])
}

test "the cursor turns at a crossing, hops between streets, and stops at the edge" {
  var editor = editor_of("")
  editor.pick(on_high_street(4))
  expect editor.cursor == Spot { street: :high, at: 4 }
  editor.pick(on_high_street(4))
  expect editor.cursor == Spot { street: :lane, at: 2 }
  editor.step(0, 1)
  editor.step(1, 0)
  editor.step(1, 0)
  expect editor.cursor == Spot { street: :alley, at: 3 }
}

test "a comma can be carried along its run, either way" {
  (early, late) = (editor_of("giant, duck house"), editor_of("giant duck, house"))
  tile = Tile.mark(:comma)
  expect early.dropping(Carried { tile, from: on_high_street(1) }, on_high_street(2)).board
    == late.board
  expect late.dropping(Carried { tile, from: on_high_street(2) }, on_high_street(1)).board
    == early.board
}

test "a tile that went while it was being carried is neither dropped nor put back" {
  var editor = editor_of("duck house")
  gone = Carried { tile: :noun(:cat), from: on_high_street(0) }
  editor.put_back(gone)
  expect editor.dropping(gone, on_high_street(5)) == editor_of("duck house")
}
