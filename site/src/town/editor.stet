// The moves that a player makes, which work much as they do in a line of text.
import ../language/words { Tile }
import ./board { Board, is_lay, is_removal }
import ./streets { Cell, Spot, columns }

pub data Editor {
  board: Board,
  // Where the next tile goes.
  cursor: Spot,
  // Whether the player chose the cursor's spot, as against being left there by the last move.
  is_picked: Bool = false,
}

pub fn Editor.lay(edit self, tiles: [Tile]) {
  claim fails == (old @board.gaps(@cursor.street) < tiles.size)
  claim if fails { identical(self, old self) }
  claim if succeeds { is_lay(old @board, old @cursor, tiles, @board) }

  @cursor = @board.lay(@cursor, tiles)
  @is_picked = false
}

// The tile that Remove would take: the one that was picked, or else the one behind the cursor.
pub fn Editor.removable(self) -> Spot? {
  claim if result is some(spot) {
    @board.tile(spot.cell()) is not none
      and spot.street == @cursor.street
      and @cursor.at - 1 <= spot.at <= @cursor.at
  }

  if @is_picked and @board.tile(@cursor.cell()) is not none { return @cursor }
  behind = @cursor.along(-1)
  if @board.tile(behind.cell()) is none { none } else { behind }
}

pub fn Editor.remove(edit self) {
  claim match old @removable() {
    some(spot) => is_removal(old @board, spot, @board)
    none => identical(self, old self)
  }

  @cursor = @removable() else return
  @board.remove(@cursor)
  @is_picked = false
}

// On a crossing, this prefers the street that runs the given way.
fn spot_in(cell: Cell, is_across: Bool) -> Spot? {
  claim match result {
    some(spot) => spot.is_in(cell)
    none => not cell.is_paved()
  }

  cell.spots().min_by(spot => spot.street.is_across != is_across)
}

// A move at this cell may go by this spot. If just one street has a run through the tile there,
// it has to go by that one.
spec fn is_way_in(board: Board, cell: Cell, spot: Spot) -> Bool {
  spot.is_in(cell) and not board.is_sideways(spot)
}

// As `spot_in`, but it won't push a tile sideways out of its run.
fn way_in(board: Board, cell: Cell, is_across: Bool) -> Spot? {
  claim match result {
    some(spot) => is_way_in(board, cell, spot)
    none => not cell.is_paved()
  }

  preferred = try spot_in(cell, is_across)
  if board.is_sideways(preferred) { spot_in(cell, not is_across) } else { preferred }
}

// Picking a crossing for a second time turns onto its other street.
pub fn Editor.pick(edit self, cell: Cell) {
  claim @board == old @board
  claim if cell.is_paved() { @is_picked and @cursor.is_in(cell) }
  spec is_first = not (old @is_picked and cell == old @cursor.cell())
  claim if cell.is_paved() and is_first { is_way_in(@board, cell, @cursor) }

  (turns, is_across) = (@is_picked and cell == @cursor.cell(), @cursor.street.is_across)
  spot = if turns { spot_in(cell, not is_across) } else { way_in(@board, cell, is_across) }
  @cursor = spot else return
  @is_picked = true
}

// Moves the cursor one space, or over the grass to the next street.
pub fn Editor.step(edit self, right: Int, down: Int) {
  claim @board == old @board

  from = @cursor.cell()
  for distance in 1..columns {
    cell = Cell { column: from.column + right * distance, row: from.row + down * distance }
    @cursor = spot_in(cell, right != 0) else continue
    @is_picked = true
    return
  }
}

// A tile that's being carried. It's from the tray, or else from a cell.
pub data Carried { tile: Tile, from: Cell? = none }

// Another tab may change the street while a tile is in the air.
fn Editor.has_lost(self, carried: Carried) -> Bool {
  carried.from is some(from) and @board.tile(from) != carried.tile
}

// The tile is from the tray, or is still where it was picked up.
spec fn Carried.is_on_hand(self, board: Board) -> Bool {
  if @from is some(from) { from.is_paved() and board.tile(from) == @tile } else { true }
}

// The board is as it was, but for the carried tile.
spec fn is_lift(before: Board, carried: Carried, after: Board) -> Bool {
  from = carried.from else return after == before
  any spot: Spot {
    is_way_in(before, from, spot) and is_removal(before, spot, after)
  }
}

pub fn Editor.put_back(edit self, carried: Carried) {
  claim if carried.is_on_hand(old @board) {
    is_lift(old @board, carried, @board)
  } else {
    identical(self, old self)
  }

  from = carried.from else return
  if @has_lost(carried) { return }
  @cursor = way_in(@board, from, @cursor.street.is_across) else return
  @is_picked = true
  @remove()
}

// What there would be if the tile were dropped on this cell.
pub fn Editor.dropping(self, carried: Carried, cell: Cell) -> Editor {
  spec is_move = carried.is_on_hand(@board) and cell.is_paved() and carried.from != cell
  claim if not is_move { succeeds and identical(result, self) }

  // A move takes the tile away and lays it at this cell. Only a full street refuses it.
  claim if is_move and succeeds {
    any lifted: Board {
      is_lift(@board, carried, lifted) and any spot: Spot {
        is_way_in(lifted, cell, spot) and is_lay(lifted, spot, [carried.tile], result.board)
      }
    }
  }

  claim if fails {
    any lifted: Board {
      is_lift(@board, carried, lifted) and any spot: Spot {
        is_way_in(lifted, cell, spot) and lifted.gaps(spot.street) == 0
      }
    }
  }

  // No tile is lost or doubled, and the town gains one only from the tray.
  claim if succeeds {
    every tile: Tile {
      result.board.count(tile)
        == @board.count(tile) + Int(is_move and carried.from is none and tile == carried.tile)
    }
  }

  if carried.from == cell or @has_lost(carried) { return self }
  var next = self, is_across = @cursor.street.is_across
  if carried.from is some(from) {
    if from.row == cell.row { is_across = true }
    if from.column == cell.column { is_across = false }
    next.board.remove(way_in(@board, from, is_across) else return self)
  }

  next.cursor = way_in(next.board, cell, is_across) else return self
  next.lay([carried.tile])
  next
}
