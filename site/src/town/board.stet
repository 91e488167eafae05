// Which tile lies where.
import json { Json }
import ../language/words { Tile }
import ./streets { Cell, Spot, Street, columns, rows }

pub type Board { cells: List<Tile?> } where cells.size == columns * rows

pub Board is Json

pub data StreetFull {}

pub fn Board.new() -> Board { Board { cells: List.filled(columns * rows, none) } }

fn index_of(cell: Cell) -> Int { cell.row * columns + cell.column }

pub fn Board.tile(self, cell: Cell) -> Tile? { @cells[index_of(cell)] }

pub fn Board.line(self, street: Street) -> List<Tile?> {
  claim result.size == street.length
  claim every at in 0..street.length { result[at] == @tile(street.cell(at)) }

  List.filled_by(street.length, at => @tile(street.cell(at)))
}

// Puts a tile at `at`, or just before the tile that's there, and returns where it ends up. The
// others shuffle on to the next gap, or back to an earlier one if there's none ahead.
fn slip_in(edit line: List<Tile?>, at: Int, tile: Tile) -> Int {
  require 0 <= at <= line.size
  claim fails == every space in old line { space is not none }
  claim if fails {
    line == old line
  } else {
    at - 1 <= result <= at and line.get(result) == some(some(tile))
  }

  // No tile is pushed off the end, or out of its order. Only a gap is used up.
  claim line.size == (old line).size
  claim if succeeds {
    any gap in 0..line.size {
      (old line)[gap] is none and without(line, result) == without(old line, gap)
    }
  }

  ahead = line[at..].find_where(space => space is none).map(offset => at + offset)
  gap = ahead else line[..at].find_last_where(space => space is none) else fail StreetFull {}
  place = if gap < at { at - 1 } else { at }
  _ = line.remove(gap)
  line.insert(place, tile)
  place
}

spec fn without(line: [Tile?], at: Int) -> [Tile?] {
  if 0 <= at < line.size { line[..at] + line[at + 1..] } else { line }
}

// Lays tiles one after another, and returns the spot that follows them. If they don't all fit,
// none is laid.
pub fn Board.lay(edit self, spot: Spot, tiles: [Tile]) -> Spot {
  claim if fails { identical(self, old self) }

  var line = @line(spot.street), next = spot.at
  for tile in tiles { next = slip_in(edit line, next, tile) + 1 }
  @set_line(spot.street, line)
  Spot { ..spot, at: next }
}

// Takes a tile away. If it had tiles on both sides, those after it close up, as far as a crossing
// whose tile the other street is using.
pub fn Board.remove(edit self, spot: Spot) {
  var line = @line(spot.street)
  line[spot.at] = none
  if spot.at > 0 and line[spot.at - 1] is not none {
    for at in spot.at + 1..line.size {
      if line[at] is none or @is_shared(Spot { ..spot, at }) { break }
      line.swap(at - 1, at)
    }
  }

  @set_line(spot.street, line)
}

fn Board.is_shared(self, spot: Spot) -> Bool {
  other = spot.cell().spots().first_where(it => it.street != spot.street) else return false
  [other.along(-1), other.along(1)].any(next => next != other and @tile(next.cell()) is not none)
}

fn Board.set_line(edit self, street: Street, line: [Tile?]) {
  for at, space in line { @cells[index_of(street.cell(at))] = space }
}

pub data Run { start: Int, tiles: List<Tile> }

// A run is tiles with no gap between them, and a gap or the street's end on each side.
pub spec fn is_run(line: [Tile?], start: Int, tiles: [Tile]) -> Bool {
  end = start + tiles.size
  0 <= start < end <= line.size
    and (every offset, tile in tiles { line[start + offset] == some(tile) })
    and (start == 0 or line[start - 1] is none)
    and (end == line.size or line[end] is none)
}

pub fn runs_of(line: [Tile?]) -> List<Run> {
  // These are all of the line's runs, once each and in order.
  claim every run in result { is_run(line, run.start, run.tiles) }
  claim every run: Run {
    if is_run(line, run.start, run.tiles) { result.has(run) }
  }

  claim every i in 1..result.size { result[i - 1].start < result[i].start }

  var runs = List<Run>()
  for at, space in line {
    invariant every run in runs { is_run(line[..at], run.start, run.tiles) }
    invariant if at > 0 and line[at - 1] is not none {
      runs.size > 0 and runs[runs.size - 1].start + runs[runs.size - 1].tiles.size == at
    }

    invariant every i in 0..runs.size - 1 { runs[i].start + runs[i].tiles.size < at }
    invariant every start in 0..at {
      if line[start] is not none and (start == 0 or line[start - 1] is none) {
        any run in runs { run.start == start }
      }
    }

    tile = space else continue
    if at == 0 or line[at - 1] is none { runs.push(Run { start: at, tiles: [] }) }
    runs[runs.size - 1].tiles.push(tile)
  }

  runs
}
