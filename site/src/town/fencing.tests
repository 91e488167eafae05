import ./samples { board_of }
import ./streets { Cell }

test "a crossing's fence is the down street's, unless only the other has a run through it" {
  spots = Cell { column: 4, row: 4 }.spots()
  across = (Street.high, 3, "cat")
  down = (Street.lane, 1, "dog")
  mark = (Street.high, 4, ",")
  expect fenced_street(board_of([mark]), spots) == :lane
  expect fenced_street(board_of([mark, down]), spots) == :lane
  expect fenced_street(board_of([mark, across, down]), spots) == :lane
  expect fenced_street(board_of([mark, across]), spots) == :high

  // A map may leave out the street that reads down.
  expect fenced_street(board_of([mark]), spots[..1]) == :high
}
