import ../language/words { Tile, spell }
import ./board { Board }
import ./streets { Spot, Street, paved_cells }

pub fn board_of(lines: [(Street, Int, Text)]) -> Board {
  var board = Board()
  for (street, at, text) in lines { _ = board.lay(Spot { street, at }, spell(text)) }
  board
}

// Covers every street with these tiles and gaps, over and over.
pub fn board_filled_with(pattern: [Tile?]) -> Board {
  var board = Board()
  if pattern.is_empty() { return board }
  for index, cell in paved_cells {
    if pattern[index % pattern.size] is some(tile) { _ = board.lay(cell.spots()[0], [tile]) }
  }

  board
}

// One way to grant every wish at once.
pub const solution: List<(Street, Int, Text)> = [
  (:high, 0, "whale in teapot flying boat over glowing hill, giant duck, giant duck house"),
  (:comma, 0, "giant cat and dog in red boat under glowing bridge, red yellow dog house"),
  (:quay, 1, "giant glowing flying wonky tower on moon on hill beside giant boat?"),
  (:lane, 5, "tiny cat"),
  (:lane, 8, "tree red blue mill"),
  (:alley, 3, "on snowy pond!"),
  (:alley, 8, "green house on cloud"),
]
