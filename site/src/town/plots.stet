// The shapes of land that a building can be given.
import ./streets { Cell, Spot, Street, columns, rows }
import ./units { column_of, first_strip_of, middle_strip_of, starts_mid_column }

// The rows above this one are sky, which a building may rise into but can't stand on.
const first_ground_row = 2

// A rectangle of land, which stops short of `right` and `bottom`. It's measured across the map in
// strips, and down it in rows.
pub data Plot { left: Int, top: Int, right: Int, bottom: Int }

// How many cells it has a part of.
pub fn Plot.area(self) -> Int {
  (column_of(@right + 1) - column_of(@left)) * (@bottom - @top)
}

pub fn Plot.starts_at_fence(self) -> Bool { starts_mid_column(@left) }
pub fn Plot.ends_at_fence(self) -> Bool { starts_mid_column(@right) }
pub fn Plot.ends_at(self, fence: Cell) -> Bool { @right == middle_strip_of(fence) }

pub fn Plot.overlaps(self, other: Plot) -> Bool {
  @left < other.right and other.left < @right and @top < other.bottom and other.top < @bottom
}

pub spec fn Plot.has(self, strip: Int, row: Int) -> Bool {
  @left <= strip < @right and @top <= row < @bottom
}

spec fn Plot.has_part_of(self, cell: Cell) -> Bool {
  @has(2 * cell.column, cell.row) or @has(2 * cell.column + 1, cell.row)
}

// It's on the map, and has no part of these streets in it.
pub spec fn Plot.is_land(self, streets: [Street]) -> Bool {
  0 <= @left < @right <= 2 * columns
    and 0 <= @top < @bottom <= rows
    and every spot: Spot { not (streets.has(spot.street) and @has_part_of(spot.cell())) }
}

pub spec fn Plot.is_whole_cells(self) -> Bool { @left % 2 == 0 and @right % 2 == 0 }

pub spec fn Plot.is_cut_from(self, whole: Plot) -> Bool {
  whole.left <= @left < @right <= whole.right and @top == whole.top and @bottom == whole.bottom
}

// Every range in 0..size that has none of these in it.
fn ranges_between(roads: [Int], size: Int) -> List<(Int, Int)> {
  claim every (from, to) in result {
    0 <= from < to <= size and every road in roads { not (from <= road < to) }
  }

  var ranges = List<(Int, Int)>()
  for from in 0..size {
    for last in from..size {
      if roads.has(last) { break }
      ranges.push((from, last + 1))
    }
  }

  ranges
}

pub fn possible_plots(streets: [Street]) -> List<Plot> {
  claim every plot in result { plot.is_land(streets) and plot.is_whole_cells() }

  road_rows = streets.filter(street => street.is_across).map(street => street.row)
  road_columns = streets.filter(street => not street.is_across).map(street => street.column)
  var plots = List<Plot>()
  for (top, bottom) in ranges_between(road_rows, rows) {
    if bottom <= first_ground_row { continue }
    for (left, right) in ranges_between(road_columns, columns) {
      plots.push(Plot { left: first_strip_of(left), top, right: first_strip_of(right), bottom })
    }
  }

  plots
}

// A fence runs two rows back from its street.
pub fn Plot.stands_on(self, fence: Cell) -> Bool {
  fence.row - 1 <= @bottom <= fence.row and @left < middle_strip_of(fence) < @right
}

// Whoever has a plot has one of their own choices, and it overlaps nobody else's.
pub spec fn is_shared_out(plots: [Plot?], choices: [List<Plot>]) -> Bool {
  plots.size == choices.size and every i, given in plots {
    if given is some(plot) {
      choices[i].has(plot) and every j in 0..i {
        if plots[j] is some(other) { not other.overlaps(plot) }
      }
    }
  }
}

pub fn Plot.is_free(self, plots: [Plot?]) -> Bool {
  not plots.any(other => other?.overlaps(self) == true)
}
