// Shares out the land between the streets, so that each building is near its words and as close to
// its full size as its neighbors allow.
import ./streets { Cell, Street, columns, rows }

// The size of a cell on the map.
pub const cell_width = 72.0
pub const cell_height = 44.0

// The rows above this one are sky, which a building may rise into but can't stand on.
const first_ground_row = 2

// A rectangle of cells, which stops short of `right` and `bottom`.
pub data Plot { left: Int, top: Int, right: Int, bottom: Int }

fn Plot.area(self) -> Int { (@right - @left) * (@bottom - @top) }

fn Plot.overlaps(self, other: Plot) -> Bool {
  @left < other.right and other.left < @right and @top < other.bottom and other.top < @bottom
}

// Every range in 0..size that has none of these in it.
fn ranges_between(roads: [Int], size: Int) -> List<(Int, Int)> {
  var ranges = List<(Int, Int)>()
  for from in 0..size {
    for last in from..size {
      if roads.has(last) { break }
      ranges.push((from, last + 1))
    }
  }

  ranges
}

fn possible_plots() -> List<Plot> {
  road_rows = Street.all.filter(street => street.is_across).map(street => street.row)
  road_columns = Street.all.filter(street => not street.is_across).map(street => street.column)
  var plots = List<Plot>()
  for (top, bottom) in ranges_between(road_rows, rows) {
    if bottom <= first_ground_row { continue }
    for (left, right) in ranges_between(road_columns, columns) {
      plots.push(Plot { left, top, right, bottom })
    }
  }

  plots
}

// A building that needs a plot. Its words are from `first` to `last` on its street.
pub data Request { street: Street, first: Int, last: Int, width: F64, height: F64 }

// Where the middle of a building's foot goes, and how much it has to shrink.
pub data Site { plot: Plot, x: F64, y: F64, scale: F64 }

fn Request.middle(self) -> (F64, F64) {
  (first, last) = (@street.cell(@first), @street.cell(@last))
  (
    F64(first.column + last.column + 1) * cell_width / 2.0,
    F64(first.row + last.row + 1) * cell_height / 2.0,
  )
}

fn Request.site_on(self, plot: Plot) -> Site {
  (left, right) = (F64(plot.left) * cell_width, F64(plot.right) * cell_width)
  headroom = F64(plot.bottom - plot.top) * cell_height - 6.0
  scale = min(1.0, min((right - left - 4.0) / @width, headroom / @height))
  half = min(@width * scale / 2.0 + 14.0, (right - left) / 2.0)
  Site {
    plot,
    x: @middle().0.clamp(left + half, right - half),
    y: F64(plot.bottom) * cell_height - 6.0,
    scale,
  }
}

// How bad a plot is, counted as a distance on the map. Shrinking by half is as bad as moving 150.
fn Request.drawback(self, plot: Plot, fences: [Cell]) -> Int {
  site = @site_on(plot)
  (x, y) = @middle()
  distance = if @street.is_across {
    (site.x - x).abs() * 0.6 + F64((plot.bottom - @street.row).abs()) * 200.0
  } else {
    setback = min((plot.left - @street.column - 1).abs(), (@street.column - plot.right).abs())
    (site.y - y - cell_height).abs() * 0.9 + F64(setback) * 200.0
  }

  trampled =
    fences.count(fence => fence.row == plot.bottom and plot.left <= fence.column < plot.right)
  (distance + (1.0 - site.scale) * 300.0).to_int_clamped(0, 100_000)
    + trampled * 150
    + plot.area() * 2
}

// Gives each request a site. `fences` are the cells that have a mark on them.
pub fn allot(requests: [Request], fences: [Cell]) -> List<Site> {
  possible = possible_plots()
  choices = requests.map(request => {
    possible
      .map(plot => (request.drawback(plot, fences), plot))
      .sorted_by(choice => choice.0)
      .map(choice => choice.1)
  })

  // Everyone gets a small plot before anyone gets a large one.
  var plots: List<Plot?> = List.filled(requests.size, none)
  for limit in [1, 2, 4, 6, 9, 12, 20, 20] {
    for index, ranked in choices {
      plots[index] = none
      plots[index] = ranked.first_where(
        plot => plot.area() <= limit and not plots.any(other => other?.overlaps(plot) == true)
      )
    }
  }

  List.filled_by(requests.size, index => {
    requests[index].site_on(plots[index] else panic("there's more land than there can be phrases"))
  })
}
