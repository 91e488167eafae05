import ../language/words { spell }
import ./samples { board_of }

fn written(board: Board, street: Street) -> Text {
  board.line(street).map(space => space?.face() else "_").join(" ")
}

test "a tile that's slipped in pushes the others as far as the next gap" {
  var board = board_of([(:high, 0, "giant duck house"), (:high, 5, "tree")])
  expect board.lay(Spot { street: :high, at: 2 }, spell(",")).at == 3
  expect written(board, :high) == "giant duck , house _ tree _ _ _ _ _ _ _ _ _"
}

test "at the end of a street, the tiles shuffle back" {
  board = board_of([(:lane, 11, "giant duck house"), (:lane, 12, ",")])
  expect written(board, :lane) == "_ _ _ _ _ _ _ _ _ giant duck , house"
}

test "a crossing is on both of its streets" {
  board = board_of([(:high, 3, "red boat"), (:lane, 3, "house")])
  expect runs_of(board.line(:high)) == [Run { start: 3, tiles: spell("red boat") }]
  expect runs_of(board.line(:lane)) == [Run { start: 2, tiles: spell("boat house") }]
}

test "words that don't all fit are all refused" {
  var board = board_of([(:high, 0, "duck ".repeat(14))])
  expect board.lay(Spot { street: :high, at: 0 }, spell("red boat")) fails StreetFull {}
  expect written(board, :high) == "duck ".repeat(14) + "_"
}

test "the runs hold every tile in its place, and never touch" (line: List<Tile?>) {
  var rebuilt: List<Tile?> = List.filled(line.size, none)
  for run in runs_of(line) {
    expect run.start == 0 or line[run.start - 1] is none
    for offset, tile in run.tiles { rebuilt[run.start + offset] = tile }
  }

  expect rebuilt == line
}

test "closing up moves a tile off a crossing, unless the other street is using it" {
  var alone = board_of([(:high, 2, "tiny red boat")])
  alone.remove(Spot { street: :high, at: 3 })
  expect alone == board_of([(:high, 2, "tiny boat")])

  var crossed = board_of([(:high, 2, "tiny red boat"), (:lane, 3, "house")])
  crossed.remove(Spot { street: :high, at: 3 })
  expect crossed == board_of([(:high, 2, "tiny"), (:lane, 2, "boat house")])
}

test "closing up stops at a gap, and a run's first tile leaves one" {
  var board = board_of([(:quay, 5, "tiny red boat"), (:quay, 9, "red cat")])
  board.remove(Spot { street: :quay, at: 6 })
  board.remove(Spot { street: :quay, at: 9 })
  expect written(board, :quay) == "_ _ _ _ _ tiny boat _ _ _ cat _ _ _ _"
}
