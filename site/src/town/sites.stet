// How one building would stand on a plot, and which plots suit it best.
import ./plots { Plot }
import ./streets { Cell, Street }
import ./units {
  cell_height, cell_width, column_of, middle_strip_of, rows_to_pixels, strips_to_pixels,
}

// A building that needs a plot. Its words are from `first` to `last` on its street, and its full
// size is in pixels.
pub data Request { street: Street, first: Int, last: Int, width: F64, height: F64 }

// The pixel where the middle of a building's foot goes, and how much it has to shrink.
pub data Site { plot: Plot, x: F64, y: F64, scale: F64 }

// The pixel at the middle of its words.
fn Request.middle(self) -> (F64, F64) {
  (first, last) = (@street.cell(@first), @street.cell(@last))
  (
    F64(first.column + last.column + 1) * cell_width / 2.0,
    F64(first.row + last.row + 1) * cell_height / 2.0,
  )
}

// Whether the plot is on the same side of this fence as the words. Down a street, only the foot
// counts, since a tall building may rise in front of a fence.
fn Request.may_stand_on(self, plot: Plot, fence: Cell) -> Bool {
  mark = @street.spot_at(fence) else return true
  match (@street.is_across, mark.at < @first) {
    (true, true) => middle_strip_of(fence) <= plot.left
    (true, false) => plot.right <= middle_strip_of(fence)
    (false, true) => fence.row < plot.bottom
    (false, false) => plot.bottom <= fence.row
  }
}

// Cuts a plot back to any of this street's fences that are in its first or last column. They're
// given by the strips that they start.
fn Request.fenced_in(self, plot: Plot, fence_strips: [Int]) -> Plot {
  claim if plot.left < plot.right and plot.is_whole_cells() { result.is_cut_from(plot) }

  if not @street.is_across { return plot }
  words = middle_strip_of(@street.cell(@first))
  (left, right) = (plot.left + 1, plot.right - 1)  // These are a strip in from each side.
  var part = plot
  if left < words and fence_strips.has(left) { part.left = left }
  if words < right and fence_strips.has(right) { part.right = right }
  part
}

// A building leaves this many pixels free on each side, and shrinks if it must.
const side_margin = 2.0

// Its foot is this far behind its plot's front edge, which leaves that much less room for its top.
const front_margin = 6.0

// As it slides toward its words, it stops this far from the plot's side. On a plot that's too
// narrow for that, it stands in the middle.
const elbow_room = 14.0

pub fn Request.site_on(self, plot: Plot, most: F64 = 1.0) -> Site {
  (left, right) = (strips_to_pixels(plot.left), strips_to_pixels(plot.right))
  headroom = rows_to_pixels(plot.bottom - plot.top) - front_margin
  scale = min(most, min((right - left - 2.0 * side_margin) / @width, headroom / @height))
  half = min(@width * scale / 2.0 + elbow_room, (right - left) / 2.0)
  Site {
    plot,
    x: @middle().0.clamp(left + half, right - half),
    y: rows_to_pixels(plot.bottom) - front_margin,
    scale,
  }
}

// Each cell back from the street seems as far as this many pixels.
const distance_per_cell_back = 200.0

// How far a site seems from the words, in pixels. A pixel along the street counts as less than one.
pub fn Request.distance_to(self, site: Site) -> F64 {
  plot = site.plot
  (x, y) = @middle()
  if @street.is_across {
    rows_back = (plot.bottom - @street.row).abs()
    (site.x - x).abs() * 0.6 + F64(rows_back) * distance_per_cell_back
  } else {
    columns_back = min(
      (column_of(plot.left) - @street.column - 1).abs(),
      (@street.column - column_of(plot.right)).abs(),
    )
    (site.y - y - cell_height).abs() * 0.9 + F64(columns_back) * distance_per_cell_back
  }
}

// How bad a plot is, counted as a distance on the map. Shrinking by half is as bad as moving 150.
fn Request.drawback(self, plot: Plot, fences: [Cell]) -> Int {
  site = @site_on(plot)

  // Standing right up against a fence hides less of it than standing on it does.
  hugged = Int(plot.starts_at_fence())
  trampled = fences.count(
    fence => fence.row == plot.bottom and plot.left < middle_strip_of(fence) < plot.right
  )
  (@distance_to(site) + (1.0 - site.scale) * 300.0).to_int_clamped(0, 100_000)
    + trampled * 150
    + hugged * 60
    + plot.area() * 2
}

// The plots that a building could have, with the best first.
pub fn Request.choices(self, possible: [Plot], fences: [Cell]) -> List<Plot> {
  proved require every plot in possible { plot.left < plot.right and plot.is_whole_cells() }
  claim every plot in result {
    (any whole in possible { plot.is_cut_from(whole) })
      and every fence in fences { @may_stand_on(plot, fence) }
  }

  own_fences = fences.filter(fence => @street.spot_at(fence) is not none)
  fence_strips = own_fences.map(middle_strip_of)
  possible
    .map(plot => @fenced_in(plot, fence_strips))
    .filter(plot => own_fences.all(fence => @may_stand_on(plot, fence)))
    .map(plot => (@drawback(plot, fences), plot))
    .sorted_by(choice => choice.0)
    .map(choice => choice.1)
}
