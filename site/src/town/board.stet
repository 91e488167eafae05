// Which tile lies where.
import json { Json }
import ../language/words { Tile }
import ./streets { Cell, Spot, Street, columns, rows }

pub type Board { cells: List<Tile?> } where cells.size == columns * rows

pub Board is Json

pub data StreetFull {}

pub fn Board.new() -> Board { Board { cells: List.filled(columns * rows, none) } }

fn index_of(cell: Cell) -> Int { cell.row * columns + cell.column }

pub fn Board.tile(self, cell: Cell) -> Tile? { @cells[index_of(cell)] }

pub fn Board.line(self, street: Street) -> List<Tile?> {
  claim result.size == street.length
  claim every at in 0..street.length { result[at] == @tile(street.cell(at)) }

  List.filled_by(street.length, at => @tile(street.cell(at)))
}

// How many of this tile there are in the whole town. One on a crossing counts once.
pub spec fn Board.count(self, tile: Tile) -> Int { @cells.count(space => space == tile) }

pub spec fn Board.gaps(self, street: Street) -> Int { @line(street).count(space => space is none) }

spec fn without_gaps(line: [Tile?]) -> [Tile?] { line.filter(space => space is not none) }

spec fn is_same_off(street: Street, before: Board, after: Board) -> Bool {
  every cell: Cell {
    if 0 <= cell.column < columns and 0 <= cell.row < rows and street.spot_at(cell) is none {
      after.tile(cell) == before.tile(cell)
    }
  }
}

// The street has the new tiles at this spot among its old ones, and nothing else has changed.
pub spec fn is_lay(before: Board, spot: Spot, tiles: [Tile], after: Board) -> Bool {
  line = before.line(spot.street)
  without_gaps(after.line(spot.street))
      == without_gaps(line[..spot.at])
        + tiles.map(tile => some(tile))
        + without_gaps(line[spot.at..])
    and is_same_off(spot.street, before, after)
}

// The street has all its tiles in their order, but for this spot's, and nothing else has changed.
pub spec fn is_removal(before: Board, spot: Spot, after: Board) -> Bool {
  without_gaps(after.line(spot.street)) == without_gaps(without(before.line(spot.street), spot.at))
    and is_same_off(spot.street, before, after)
}

// Puts a tile at `at`, or just before the tile that's there, and returns where it ends up. The
// others shuffle on to the next gap, or back to an earlier one if there's none ahead.
fn slip_in(edit line: List<Tile?>, at: Int, tile: Tile) -> Int {
  require 0 <= at <= line.size
  claim fails == every space in old line { space is not none }
  claim if fails {
    line == old line
  } else {
    at - 1 <= result <= at and line.get(result) == some(some(tile))
  }

  // No tile is pushed off the end, or out of its order. Only a gap is used up.
  claim line.size == (old line).size
  claim if succeeds {
    any gap in 0..line.size {
      (old line)[gap] is none and without(line, result) == without(old line, gap)
    }
  }

  // The tiles that were before `at` are before the new one, and the rest are after it.
  claim if succeeds {
    without_gaps(line[..result]) == without_gaps((old line)[..at])
      and without_gaps(line[result + 1..]) == without_gaps((old line)[at..])
  }

  ahead = line[at..].find_where(space => space is none).map(offset => at + offset)
  gap = ahead else line[..at].find_last_where(space => space is none) else fail StreetFull {}
  place = if gap < at { at - 1 } else { at }
  _ = line.remove(gap)
  line.insert(place, tile)

  // The gap was on one side of the new tile, and the other side is as it was.
  spec early = (old line)[..at]
  spec late = (old line)[at..]
  prove line[..place] == without(early, gap)
  prove line[place + 1..] == without(late, gap - at)
  proof a_gap_holds_no_tile(early, gap)
  proof a_gap_holds_no_tile(late, gap - at)
  place
}

proof fn a_gap_holds_no_tile(line: [Tile?], gap: Int) {
  require if 0 <= gap < line.size { line[gap] is none }
  claim without_gaps(without(line, gap)) == without_gaps(line)
}

spec fn without(line: [Tile?], at: Int) -> [Tile?] {
  if 0 <= at < line.size { line[..at] + line[at + 1..] } else { line }
}

// Lays tiles one after another, and returns the spot that follows them. If they don't all fit,
// none is laid.
pub fn Board.lay(edit self, spot: Spot, tiles: [Tile]) -> Spot {
  claim fails == (old @gaps(spot.street) < tiles.size)
  claim if fails { identical(self, old self) }
  claim if succeeds { is_lay(old self, spot, tiles, self) }
  claim if succeeds {
    every tile: Tile {
      @count(tile) == (old self).count(tile) + tiles.count(it => it == tile)
    }
  }

  // The new tiles are together, and end at the result.
  claim if succeeds {
    result.street == spot.street
      and max(spot.at, tiles.size) <= result.at <= spot.at + tiles.size
      and every i, tile in tiles { @line(spot.street)[result.at - tiles.size + i] == tile }
  }

  var line = @line(spot.street), next = spot.at
  spec first = line
  for done, tile in tiles {
    invariant line.size == first.size
      and max(spot.at, done) <= next <= min(spot.at + done, line.size)
    invariant every i in 0..done { line[next - done + i] == tiles[i] }
    invariant line.count(space => space is none) == first.count(space => space is none) - done
    invariant every kind: Tile {
      line.count(space => space == kind)
        == first.count(space => space == kind) + tiles[..done].count(it => it == kind)
    }

    invariant without_gaps(line[..next])
      == without_gaps(first[..spot.at]) + tiles[..done].map(it => some(it))
    invariant without_gaps(line[next..]) == without_gaps(first[spot.at..])

    next = slip_in(edit line, next, tile) + 1
  }

  @set_line(spot.street, line)
  Spot { ..spot, at: next }
}

// Takes a tile away. If it had tiles on both sides, those after it close up, as far as a crossing
// whose tile the other street is using.
pub fn Board.remove(edit self, spot: Spot) {
  require spot.at < spot.street.length
  claim is_removal(old self, spot, self)
  claim every tile: Tile {
    @count(tile) == (old self).count(tile) - Int(old @tile(spot.cell()) == tile)
  }

  // Earlier tiles stay where they are, and so does any that a crossing street is using.
  claim every at in 0..spot.street.length {
    if at < spot.at or (at > spot.at and (old self).is_shared(Spot { ..spot, at })) {
      @line(spot.street)[at] == (old self).line(spot.street)[at]
    }
  }

  var line = @line(spot.street)
  spec first = line
  line[spot.at] = none
  if spot.at > 0 and line[spot.at - 1] is not none {
    for at in spot.at + 1..line.size {
      // The gap moves along, and the tiles that it passes step back.
      invariant line == first[..spot.at] + first[spot.at + 1..at] + [none] + first[at..]
      invariant every passed in spot.at + 1..at { not @is_shared(Spot { ..spot, at: passed }) }

      if line[at] is none or @is_shared(Spot { ..spot, at }) { break }
      line.swap(at - 1, at)
    }
  }

  @set_line(spot.street, line)
}

fn Board.is_shared(self, spot: Spot) -> Bool {
  // Another street goes through this cell, and has a tile next to it.
  claim result == any crossing: Spot {
    crossing.street != spot.street
      and crossing.at < crossing.street.length
      and crossing.cell() == spot.cell()
      and any step in [-1, 1] {
        @line(crossing.street).get(crossing.at + step) is some(some(_))
      }
  }

  other = spot.cell().spots().first_where(it => it.street != spot.street) else return false
  [other.along(-1), other.along(1)].any(next => next != other and @tile(next.cell()) is not none)
}

// The tile here stands alone on this street, but is part of a run on the one that crosses it.
pub fn Board.is_sideways(self, spot: Spot) -> Bool {
  @tile(spot.cell()) is not none
    and @is_shared(spot)
    and [-1, 1].all(step => @line(spot.street).get(spot.at + step) is not some(some(_)))
}

fn Board.set_line(edit self, street: Street, line: [Tile?]) {
  proved require line.size == street.length
  claim @line(street) == line and is_same_off(street, old self, self)
  claim every tile: Tile {
    @count(tile) - line.count(space => space == tile)
      == (old self).count(tile) - (old self).line(street).count(space => space == tile)
  }

  for at, space in line {
    // Only this street's cells change, and only as far as `at`.
    invariant is_same_off(street, old self, self)
    invariant every k in 0..line.size {
      @tile(street.cell(k)) == if k < at { line[k] } else { (old self).tile(street.cell(k)) }
    }

    // The town gains and loses just what the street does.
    invariant every tile: Tile {
      @count(tile) - line[..at].count(it => it == tile)
        == (old self).count(tile) - (old self).line(street)[..at].count(it => it == tile)
    }

    @cells[index_of(street.cell(at))] = space
  }
}

pub data Run { start: Int, tiles: List<Tile> }

Run is Json

// A run is tiles with no gap between them, and a gap or the street's end on each side.
pub spec fn is_run(line: [Tile?], start: Int, tiles: [Tile]) -> Bool {
  end = start + tiles.size
  0 <= start < end <= line.size
    and (every offset, tile in tiles { line[start + offset] == some(tile) })
    and (start == 0 or line[start - 1] is none)
    and (end == line.size or line[end] is none)
}

pub fn runs_of(line: [Tile?]) -> List<Run> {
  // These are all of the line's runs, once each and in order.
  claim every run in result { is_run(line, run.start, run.tiles) }
  claim every run: Run {
    if is_run(line, run.start, run.tiles) { result.has(run) }
  }

  claim every i in 1..result.size { result[i - 1].start < result[i].start }

  var runs = List<Run>()
  for at, space in line {
    // They're the runs that there would be if the line ended here.
    invariant every run in runs { is_run(line[..at], run.start, run.tiles) }
    invariant if at > 0 and line[at - 1] is not none {
      runs.size > 0 and runs[runs.size - 1].start + runs[runs.size - 1].tiles.size == at
    }

    invariant every i in 0..runs.size - 1 { runs[i].start + runs[i].tiles.size < at }

    tile = space else continue
    if at == 0 or line[at - 1] is none { runs.push(Run { start: at, tiles: [] }) }
    runs[runs.size - 1].tiles.push(tile)
  }

  runs
}
