// The moves in a puzzle. They're the town's, for marks alone, on a run that never has a gap.
import ../language/words { Tile }
import ../town/board { Board, Run }
import ../town/editor { Carried, Editor }
import ../town/streets { Cell, Spot, Street }
import ./catalog { Puzzle, count_marks, words_in }

// Every puzzle borrows this street's name and place, and has the map to itself.
pub const street = Street.comma

pub table Refusal | message: Str {
  only_marks      | "Only marks can change here."
  none_to_spare   | "No marks to spare. Move one, or remove one."
}

pub type Attempt {
  pub readonly puzzle: Puzzle,
  pub readonly run: Run,
  cursor: Int,
  is_picked: Bool = false,
}
  // No move changes a puzzle's words or their order, or exceeds its allowance.
  claim @run.tiles.filter(tile => tile is not :mark(_)) == @puzzle.words()
  claim @run.tiles.count(tile => tile is :mark(_)) <= @puzzle.allowance()

// It takes up a run that was saved, if moves could have led to that. Otherwise the bare words are
// in the middle of the street.
pub fn Attempt.new(puzzle: Puzzle, saved: Run? = none) -> Attempt {
  claim result.puzzle == puzzle

  if saved is some(run)
      and words_in(run.tiles) == puzzle.words()
      and count_marks(run.tiles) <= puzzle.allowance()
      and 0 <= run.start <= street.length - run.tiles.size {
    return Attempt { puzzle, run, cursor: run.start }
  }

  start = (street.length - puzzle.words().size - puzzle.allowance()) / 2
  Attempt { puzzle, run: Run { start, tiles: puzzle.words() }, cursor: start }
}

pub fn Attempt.marks_left(self) -> Int { @puzzle.allowance() - count_marks(@run.tiles) }
pub fn Attempt.ticks(self) -> List<Bool> { @puzzle.card().ticks(@run.tiles) }
pub fn Attempt.is_answer(self) -> Bool { @puzzle.card().is_met(@run.tiles) }

// The puzzle as a town that has nothing else in it, which is how it's read and drawn.
pub fn Attempt.editor(self) -> Editor {
  var board = Board()
  _ = board.lay(Spot { street, at: @run.start }, @run.tiles) catch _ {
    panic("a puzzle's words and marks fit its street")
  }

  Editor { board, cursor: Spot { street, at: @cursor }, is_picked: @is_picked }
}

// Marks that are laid on an empty space join the nearer end of the run.
pub fn Attempt.lay(edit self, tiles: [Tile]) {
  claim fails == (tiles.any(tile => tile is not :mark(_)) or tiles.size > old @marks_left())
  claim if fails { identical(self, old self) } else { @puzzle == old @puzzle }
  spec before = old @run.tiles
  spec place = max(0, min(old @cursor - old @run.start, before.size))
  claim if succeeds { @run.tiles == before[..place] + tiles + before[place..] }

  if tiles.any(tile => tile is not :mark(_)) { fail Refusal.only_marks }
  if tiles.size > @marks_left() { fail Refusal.none_to_spare }

  offset = (@cursor - @run.start).clamp(0, @run.tiles.size)
  start = @cursor.clamp(@run.start - tiles.size, @run.start)
  @run.tiles = @run.tiles[..offset] + tiles + @run.tiles[offset..]

  // A run that meets an end of the street shuffles the other way.
  @run.start = start.clamp(0, street.length - @run.tiles.size)
  @cursor = @run.start + offset + tiles.size
  @is_picked = false
}

// The run closes up, unless the mark was its first tile.
fn Attempt.lift(edit self, at: Int) {
  spec before = old @run.tiles
  spec place = at - old @run.start
  claim fails == (before[place] is not :mark(_))
  claim if fails { identical(self, old self) } else { @puzzle == old @puzzle }
  claim if succeeds { @run.tiles == before[..place] + before[place + 1..] }
  claim if succeeds { @marks_left() == old @marks_left() + 1 }

  offset = at - @run.start
  if @run.tiles[offset] is not :mark(_) { fail Refusal.only_marks }
  _ = @run.tiles.remove(offset)
  if offset == 0 { @run.start += 1 }
  @cursor = at
  @is_picked = false
}

pub fn Attempt.remove(edit self) {
  claim if fails { identical(self, old self) } else { @puzzle == old @puzzle }

  if @editor().removable() is some(spot) { @lift(spot.at) }
}

pub fn Attempt.pick(edit self, cell: Cell) {
  claim @puzzle == old @puzzle and @run == old @run

  @cursor = street.spot_at(cell)?.at else return
  @is_picked = true
}

pub fn Attempt.step(edit self, right: Int, down: Int) {
  claim @puzzle == old @puzzle and @run == old @run

  from = Spot { street, at: @cursor }.cell()
  @pick(Cell { column: from.column + right, row: from.row + down })
}

// Where a carried tile lies, unless it's from the tray or another tab has moved it.
fn Attempt.place_of(self, carried: Carried) -> Int? {
  spot = try street.spot_at(try carried.from)
  if @run.tiles.get(spot.at - @run.start) == carried.tile { spot.at } else { none }
}

pub fn Attempt.put_back(edit self, carried: Carried) {
  claim if fails { identical(self, old self) } else { @puzzle == old @puzzle }

  @lift(@place_of(carried) else return)
}

// What there would be if the tile were dropped on this cell.
pub fn Attempt.dropping(self, carried: Carried, cell: Cell) -> Attempt {
  claim if succeeds { result.puzzle == @puzzle and carried.tile is :mark(_) }

  // Moving a laid mark costs nothing.
  claim if carried.tile is :mark(_) and carried.from is not none {
    succeeds and result.marks_left() == @marks_left()
  }

  if carried.tile is not :mark(_) { fail Refusal.only_marks }
  if carried.from == cell { return self }
  var next = copy self
  if carried.from is not none { next.lift(@place_of(carried) else return self) }
  next.cursor = street.spot_at(cell)?.at else return self
  next.lay([carried.tile])
  next
}
