// Shares out the land between the streets, so that each building is near its words, on their side
// of every fence, and as close to its full size as its neighbors allow.
import ./streets { Cell, Spot, Street, columns, rows }

// The size of a cell on the map.
pub const cell_width = 72.0
pub const cell_height = 44.0

// The rows above this one are sky, which a building may rise into but can't stand on.
const first_ground_row = 2

// A rectangle of land, which stops short of `right` and `bottom`. It's measured down the map in
// rows, and across it in strips. A strip is half a column, since a fence runs down a column's middle.
pub data Plot { left: Int, top: Int, right: Int, bottom: Int }

const strip_width = cell_width / 2.0

fn middle_of(cell: Cell) -> Int { 2 * cell.column + 1 }

// How many cells it has a part of.
fn Plot.area(self) -> Int { ((@right + 1) / 2 - @left / 2) * (@bottom - @top) }

fn Plot.starts_at_fence(self) -> Bool { @left % 2 == 1 }

fn Plot.overlaps(self, other: Plot) -> Bool {
  @left < other.right and other.left < @right and @top < other.bottom and other.top < @bottom
}

spec fn Plot.has(self, strip: Int, row: Int) -> Bool {
  @left <= strip < @right and @top <= row < @bottom
}

spec fn Plot.has_part_of(self, cell: Cell) -> Bool {
  @has(2 * cell.column, cell.row) or @has(2 * cell.column + 1, cell.row)
}

// It's on the map, and has no part of a street in it.
spec fn Plot.is_land(self) -> Bool {
  0 <= @left < @right <= 2 * columns
    and 0 <= @top < @bottom <= rows
    and every spot: Spot { not @has_part_of(spot.cell()) }
}

spec fn Plot.is_whole_cells(self) -> Bool { @left % 2 == 0 and @right % 2 == 0 }

// Every range in 0..size that has none of these in it.
fn ranges_between(roads: [Int], size: Int) -> List<(Int, Int)> {
  claim every (from, to) in result {
    0 <= from < to <= size and every road in roads { not (from <= road < to) }
  }

  var ranges = List<(Int, Int)>()
  for from in 0..size {
    for last in from..size {
      if roads.has(last) { break }
      ranges.push((from, last + 1))
    }
  }

  ranges
}

fn possible_plots() -> List<Plot> {
  claim every plot in result { plot.is_land() and plot.is_whole_cells() }

  road_rows = Street.all.filter(street => street.is_across).map(street => street.row)
  road_columns = Street.all.filter(street => not street.is_across).map(street => street.column)
  var plots = List<Plot>()
  for (top, bottom) in ranges_between(road_rows, rows) {
    if bottom <= first_ground_row { continue }
    for (left, right) in ranges_between(road_columns, columns) {
      plots.push(Plot { left: 2 * left, top, right: 2 * right, bottom })
    }
  }

  plots
}

// A building that needs a plot. Its words are from `first` to `last` on its street.
pub data Request { street: Street, first: Int, last: Int, width: F64, height: F64 }

// Where the middle of a building's foot goes, and how much it has to shrink.
pub data Site { plot: Plot, x: F64, y: F64, scale: F64 }

fn Request.middle(self) -> (F64, F64) {
  (first, last) = (@street.cell(@first), @street.cell(@last))
  (
    F64(first.column + last.column + 1) * cell_width / 2.0,
    F64(first.row + last.row + 1) * cell_height / 2.0,
  )
}

// Whether the plot is on the same side of this fence as the words. The land by a mark goes to the
// phrase after it, or a lone word on a crossing between two marks would have none. Down a street,
// only the foot counts, since a tall building may rise in front of a fence.
fn Request.may_stand_on(self, plot: Plot, fence: Cell) -> Bool {
  mark = @street.spot_at(fence) else return true
  match (@street.is_across, mark.at < @first) {
    (true, true) => middle_of(fence) <= plot.left
    (true, false) => plot.right < middle_of(fence)
    (false, true) => fence.row < plot.bottom
    (false, false) => plot.bottom <= fence.row
  }
}

// If this street has a fence in the plot's first column, the plot starts there.
fn Request.fenced_in(self, plot: Plot, fences: [Cell]) -> Plot {
  if not @street.is_across { return plot }
  is_fenced = fences.has(Cell { column: plot.left / 2, row: @street.row })
  Plot { ..plot, left: plot.left + Int(is_fenced) }
}

fn Request.site_on(self, plot: Plot) -> Site {
  (left, right) = (F64(plot.left) * strip_width, F64(plot.right) * strip_width)
  headroom = F64(plot.bottom - plot.top) * cell_height - 6.0
  scale = min(1.0, min((right - left - 4.0) / @width, headroom / @height))
  half = min(@width * scale / 2.0 + 14.0, (right - left) / 2.0)
  Site {
    plot,
    x: @middle().0.clamp(left + half, right - half),
    y: F64(plot.bottom) * cell_height - 6.0,
    scale,
  }
}

// How bad a plot is, counted as a distance on the map. Shrinking by half is as bad as moving 150.
fn Request.drawback(self, plot: Plot, fences: [Cell]) -> Int {
  site = @site_on(plot)
  (x, y) = @middle()
  distance = if @street.is_across {
    (site.x - x).abs() * 0.6 + F64((plot.bottom - @street.row).abs()) * 200.0
  } else {
    setback = min((plot.left / 2 - @street.column - 1).abs(), (@street.column - plot.right / 2).abs())
    (site.y - y - cell_height).abs() * 0.9 + F64(setback) * 200.0
  }

  // Standing right up against a fence hides less of it than standing on it does.
  hugged = Int(plot.starts_at_fence())
  trampled = fences.count(
    fence => fence.row == plot.bottom and plot.left < middle_of(fence) < plot.right
  )
  (distance + (1.0 - site.scale) * 300.0).to_int_clamped(0, 100_000)
    + trampled * 150
    + hugged * 60
    + plot.area() * 2
}

// Whether this mark's fence is between the words and some of the ground that their building is on.
spec fn is_cut_off(request: Request, plot: Plot, mark: Spot) -> Bool {
  street = request.street
  (start, fence, end) = if street.is_across {
    (plot.left, 2 * (street.column + mark.at) + 1, plot.right)
  } else {
    (plot.bottom - 1, street.row + mark.at, plot.bottom)
  }

  mark.street == street and if mark.at < request.first { start < fence } else { fence < end }
}

// The plots that a building could have, with the best first.
fn Request.choices(self, possible: [Plot], fences: [Cell]) -> List<Plot> {
  proved require every plot in possible { plot.is_land() and plot.is_whole_cells() }
  claim every plot in result {
    plot.is_land() and every fence in fences { @may_stand_on(plot, fence) }
  }

  possible
    .map(plot => @fenced_in(plot, fences))
    .filter(plot => fences.all(fence => @may_stand_on(plot, fence)))
    .map(plot => (@drawback(plot, fences), plot))
    .sorted_by(choice => choice.0)
    .map(choice => choice.1)
}

// Whoever has a plot has one of their own choices, and it overlaps nobody else's.
spec fn is_shared_out(plots: [Plot?], choices: [List<Plot>]) -> Bool {
  plots.size == choices.size and every i, given in plots {
    if given is some(plot) {
      choices[i].has(plot) and every j in 0..i {
        if plots[j] is some(other) { not other.overlaps(plot) }
      }
    }
  }
}

// Gives each request a site. `fences` are the cells that have a mark on them.
pub fn allot(requests: [Request], fences: [Cell]) -> List<Site> {
  claim result.size == requests.size and every site in result { site.plot.is_land() }

  // No two buildings share any land.
  claim every i in 0..result.size {
    every j in 0..i {
      every strip: Int {
        every row: Int { not (result[i].plot.has(strip, row) and result[j].plot.has(strip, row)) }
      }
    }
  }

  // No fence parts a building from its words.
  claim every i, request in requests {
    every mark: Spot {
      if fences.has(mark.cell()) and mark.at < mark.street.length {
        not is_cut_off(request, result[i].plot, mark)
      }
    }
  }

  possible = possible_plots()
  choices = requests.map(request => request.choices(possible, fences))

  // Everyone gets a small plot before anyone gets a large one.
  var plots: List<Plot?> = List.filled(requests.size, none)
  for limit in [1, 2, 4, 6, 9, 12, 20, 20] {
    invariant is_shared_out(plots, choices)

    for index, ranked in choices {
      plots[index] = none
      plots[index] = ranked.first_where(
        plot => plot.area() <= limit and not plots.any(other => other?.overlaps(plot) == true)
      )
    }
  }

  List.filled_by(requests.size, index => {
    plot = plots[index] else panic("there's more land between two fences than there can be phrases")
    requests[index].site_on(plot)
  })
}
