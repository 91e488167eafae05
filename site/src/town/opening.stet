// The town as it's first seen.
import ../language/words { Tile, spell }
import ./board { Board }
import ./streets { Spot, Street }

const first_streets: List<(Street, Int, Text)> = [
  (:high, 1, "cat on red house, tree"),
  (:high, 12, "giant tree"),
  (:lane, 3, "on hill"),
  (:comma, 5, "giant duck"),
  (:quay, 11, "duck in pond"),
]

fn lay_first_streets() -> Board {
  var board = Board()
  for (street, at, text) in first_streets { _ = board.lay(Spot { street, at }, spell(text)) }
  board
}

pub const first_board: Board = lay_first_streets()
pub const first_spot: Spot = Spot { street: :comma, at: 7 }
pub const first_tiles: List<Tile> = spell("house tree hill pond duck cat giant red on in over , .")
