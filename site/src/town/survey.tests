import ../language/brackets { bracketed }
import ./samples { board_of }

test "the same tiles read alike on any street, laid in either order" (
  drawn: List<Tile>,
  street: Street,
) {
  tiles = drawn[..min(drawn.size, 10)]
  var board = Board()
  for at, tile in reverse tiles { _ = board.lay(Spot { street, at: 3 + at }, [tile]) }
  found = survey_all_streets(board).filter(reading => reading.street == street)
  expect found.size == min(tiles.size, 1)
  expect found.all(reading => reading.start == 3 and reading.phrases == parse(tiles))
}

test "on a map of one street, a word is idle exactly when the brackets put it in parentheses" (
  drawn: List<Tile>,
  street: Street,
) {
  tiles = drawn[..min(drawn.size, street.length)]
  words = bracketed(tiles).words().list()
  for start in 0..=street.length - tiles.size {
    var board = Board()
    _ = board.lay(Spot { street, at: start }, tiles)
    readings = survey_some_streets(board, [street])
    for at in 0..street.length {
      expect is_idle(readings, street.cell(at)) == (words.get(at - start)?.has('(') == true)
    }
  }
}

test "an adjective on a crossing is idle until one of its streets gives it a noun" {
  crossing = Cell { column: 4, row: 4 }
  expect is_idle(survey_all_streets(board_of([(:high, 4, "red")])), crossing)
  expect not is_idle(
    survey_all_streets(board_of([(:high, 4, "red"), (:lane, 3, "boat")])),
    crossing,
  )
}

test "“matching” on a crossing is idle until one of its streets gives it a color" {
  crossing = Cell { column: 4, row: 4 }
  colorless = (Street.high, 3, "duck matching house")
  expect is_idle(survey_all_streets(board_of([colorless, (:lane, 3, "boat")])), crossing)
  expect not is_idle(
    survey_all_streets(board_of([colorless, (:lane, 0, "red cat"), (:lane, 3, "boat")])),
    crossing,
  )
}
