import ../language/words { spell }
import ./board { Board }
import ./streets { Spot, Street }

pub fn board_of(lines: [(Street, Int, Str)]) -> Board {
  var board = Board()
  for (street, at, text) in lines { _ = board.lay(Spot { street, at }, spell(text)) }
  board
}
