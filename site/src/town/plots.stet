// Shares out the land between the streets, so that each building is near its words, on their side
// of every fence, and as close to its full size as its neighbors allow.
import ./streets { Cell, Spot, Street, columns, rows }
import ./units {
  cell_height, cell_width, column_of, first_strip_of, middle_strip_of, rows_to_pixels,
  starts_mid_column, strips_to_pixels,
}

// The rows above this one are sky, which a building may rise into but can't stand on.
const first_ground_row = 2

// A rectangle of land, which stops short of `right` and `bottom`. It's measured across the map in
// strips, and down it in rows.
pub data Plot { left: Int, top: Int, right: Int, bottom: Int }

// How many cells it has a part of.
fn Plot.area(self) -> Int {
  (column_of(@right + 1) - column_of(@left)) * (@bottom - @top)
}

fn Plot.starts_at_fence(self) -> Bool { starts_mid_column(@left) }
fn Plot.ends_at_fence(self) -> Bool { starts_mid_column(@right) }
pub fn Plot.ends_at(self, fence: Cell) -> Bool { @right == middle_strip_of(fence) }

fn Plot.overlaps(self, other: Plot) -> Bool {
  @left < other.right and other.left < @right and @top < other.bottom and other.top < @bottom
}

spec fn Plot.has(self, strip: Int, row: Int) -> Bool {
  @left <= strip < @right and @top <= row < @bottom
}

spec fn Plot.has_part_of(self, cell: Cell) -> Bool {
  @has(2 * cell.column, cell.row) or @has(2 * cell.column + 1, cell.row)
}

// It's on the map, and has no part of these streets in it.
spec fn Plot.is_land(self, streets: [Street]) -> Bool {
  0 <= @left < @right <= 2 * columns
    and 0 <= @top < @bottom <= rows
    and every spot: Spot { not (streets.has(spot.street) and @has_part_of(spot.cell())) }
}

spec fn Plot.is_whole_cells(self) -> Bool { @left % 2 == 0 and @right % 2 == 0 }

spec fn Plot.is_cut_from(self, whole: Plot) -> Bool {
  whole.left <= @left < @right <= whole.right and @top == whole.top and @bottom == whole.bottom
}

// Every range in 0..size that has none of these in it.
fn ranges_between(roads: [Int], size: Int) -> List<(Int, Int)> {
  claim every (from, to) in result {
    0 <= from < to <= size and every road in roads { not (from <= road < to) }
  }

  var ranges = List<(Int, Int)>()
  for from in 0..size {
    for last in from..size {
      if roads.has(last) { break }
      ranges.push((from, last + 1))
    }
  }

  ranges
}

fn possible_plots(streets: [Street]) -> List<Plot> {
  claim every plot in result { plot.is_land(streets) and plot.is_whole_cells() }

  road_rows = streets.filter(street => street.is_across).map(street => street.row)
  road_columns = streets.filter(street => not street.is_across).map(street => street.column)
  var plots = List<Plot>()
  for (top, bottom) in ranges_between(road_rows, rows) {
    if bottom <= first_ground_row { continue }
    for (left, right) in ranges_between(road_columns, columns) {
      plots.push(Plot { left: first_strip_of(left), top, right: first_strip_of(right), bottom })
    }
  }

  plots
}

// A building that needs a plot. Its words are from `first` to `last` on its street, and its full
// size is in pixels.
pub data Request { street: Street, first: Int, last: Int, width: F64, height: F64 }

// The pixel where the middle of a building's foot goes, and how much it has to shrink.
pub data Site { plot: Plot, x: F64, y: F64, scale: F64 }

// The pixel at the middle of its words.
fn Request.middle(self) -> (F64, F64) {
  (first, last) = (@street.cell(@first), @street.cell(@last))
  (
    F64(first.column + last.column + 1) * cell_width / 2.0,
    F64(first.row + last.row + 1) * cell_height / 2.0,
  )
}

// Whether the plot is on the same side of this fence as the words. Down a street, only the foot
// counts, since a tall building may rise in front of a fence.
fn Request.may_stand_on(self, plot: Plot, fence: Cell) -> Bool {
  mark = @street.spot_at(fence) else return true
  match (@street.is_across, mark.at < @first) {
    (true, true) => middle_strip_of(fence) <= plot.left
    (true, false) => plot.right <= middle_strip_of(fence)
    (false, true) => fence.row < plot.bottom
    (false, false) => plot.bottom <= fence.row
  }
}

// Cuts a plot back to any of this street's fences that are in its first or last column.
fn Request.fenced_in(self, plot: Plot, own_fences: [Cell]) -> Plot {
  claim if plot.left < plot.right and plot.is_whole_cells() { result.is_cut_from(plot) }

  if not @street.is_across { return plot }
  words = middle_strip_of(@street.cell(@first))
  (left, right) = (plot.left + 1, plot.right - 1)  // These are a strip in from each side.
  var part = plot
  if left < words and own_fences.any(fence => middle_strip_of(fence) == left) { part.left = left }
  if words < right and own_fences.any(fence => middle_strip_of(fence) == right) {
    part.right = right
  }

  part
}

// A building leaves this many pixels free on each side, and shrinks if it must.
const side_margin = 2.0

// Its foot is this far behind its plot's front edge, which leaves that much less room for its top.
const front_margin = 6.0

// As it slides toward its words, it stops this far from the plot's side. On a plot that's too
// narrow for that, it stands in the middle.
const elbow_room = 14.0

fn Request.site_on(self, plot: Plot, most: F64 = 1.0) -> Site {
  (left, right) = (strips_to_pixels(plot.left), strips_to_pixels(plot.right))
  headroom = rows_to_pixels(plot.bottom - plot.top) - front_margin
  scale = min(most, min((right - left - 2.0 * side_margin) / @width, headroom / @height))
  half = min(@width * scale / 2.0 + elbow_room, (right - left) / 2.0)
  Site {
    plot,
    x: @middle().0.clamp(left + half, right - half),
    y: rows_to_pixels(plot.bottom) - front_margin,
    scale,
  }
}

// Each cell back from the street seems as far as this many pixels.
const distance_per_cell_back = 200.0

// How far a site seems from the words, in pixels. A pixel along the street counts as less than one.
fn Request.distance_to(self, site: Site) -> F64 {
  plot = site.plot
  (x, y) = @middle()
  if @street.is_across {
    rows_back = (plot.bottom - @street.row).abs()
    (site.x - x).abs() * 0.6 + F64(rows_back) * distance_per_cell_back
  } else {
    columns_back = min(
      (column_of(plot.left) - @street.column - 1).abs(),
      (@street.column - column_of(plot.right)).abs(),
    )
    (site.y - y - cell_height).abs() * 0.9 + F64(columns_back) * distance_per_cell_back
  }
}

// How bad a plot is, counted as a distance on the map. Shrinking by half is as bad as moving 150.
fn Request.drawback(self, plot: Plot, fences: [Cell]) -> Int {
  site = @site_on(plot)

  // Standing right up against a fence hides less of it than standing on it does.
  hugged = Int(plot.starts_at_fence())
  trampled = fences.count(
    fence => fence.row == plot.bottom and plot.left < middle_strip_of(fence) < plot.right
  )
  (@distance_to(site) + (1.0 - site.scale) * 300.0).to_int_clamped(0, 100_000)
    + trampled * 150
    + hugged * 60
    + plot.area() * 2
}

// Whether this mark's fence is between the words and some of the ground that their building is on.
spec fn is_cut_off(request: Request, plot: Plot, mark: Spot) -> Bool {
  street = request.street
  (start, fence, end) = if street.is_across {
    (plot.left, 2 * (street.column + mark.at) + 1, plot.right)
  } else {
    (plot.bottom - 1, street.row + mark.at, plot.bottom)
  }

  mark.street == street and if mark.at < request.first { start < fence } else { fence < end }
}

// The plots that a building could have, with the best first.
fn Request.choices(self, possible: [Plot], fences: [Cell]) -> List<Plot> {
  proved require every plot in possible { plot.left < plot.right and plot.is_whole_cells() }
  claim every plot in result {
    (any whole in possible { plot.is_cut_from(whole) })
      and every fence in fences { @may_stand_on(plot, fence) }
  }

  own_fences = fences.filter(fence => @street.spot_at(fence) is not none)
  possible
    .map(plot => @fenced_in(plot, own_fences))
    .filter(plot => own_fences.all(fence => @may_stand_on(plot, fence)))
    .map(plot => (@drawback(plot, fences), plot))
    .sorted_by(choice => choice.0)
    .map(choice => choice.1)
}

// Whoever has a plot has one of their own choices, and it overlaps nobody else's.
spec fn is_shared_out(plots: [Plot?], choices: [List<Plot>]) -> Bool {
  plots.size == choices.size and every i, given in plots {
    if given is some(plot) {
      choices[i].has(plot) and every j in 0..i {
        if plots[j] is some(other) { not other.overlaps(plot) }
      }
    }
  }
}

fn Plot.is_free(self, plots: [Plot?]) -> Bool {
  not plots.any(other => other?.overlaps(self) == true)
}

// Two requests, of which the giant is `ratio` times as tall at full size, and has to stay the
// taller.
pub data Pair { giant: Int, neighbor: Int, ratio: F64 } where ratio > 1.0

// A figure can be this much shorter than its shape, so a smaller lead might not show.
const least_lead = 1.06

// If a neighbor has to shrink at all, it leaves its giant a lead that's plain to see.
const plain_lead = 1.15

// The giant's scale over its neighbor's, if it's to have this lead or all that it has at full size.
fn Pair.proportion(self, lead: F64) -> F64 { min(1.0, lead / @ratio) }

// A giant may go about two cells back from its street, and whoever makes way for it about one. Any
// further off, they'd seem to belong to other words.
const furthest_move = 450.0
const furthest_step_aside = 250.0

// A fence runs two rows back from its street.
fn Plot.stands_on(self, fence: Cell) -> Bool {
  fence.row - 1 <= @bottom <= fence.row and @left < middle_strip_of(fence) < @right
}

type Allotment { requests: [Request], fences: [Cell], choices: [List<Plot>], plots: List<Plot?> }
  claim is_shared_out(@plots, @choices)

fn Allotment.site(self, index: Int) -> Site {
  plot = @plots[index] else panic("there's more land between two fences than there can be phrases")
  @requests[index].site_on(plot)
}

// It's refused unless everyone in the way can step aside to free land, without shrinking.
fn Allotment.move(edit self, giant: Int, plot: Plot) -> Bool {
  proved require 0 <= giant < @choices.size and @choices[giant].has(plot)

  var plots: List<Plot?> =
    @plots.map(other => if other?.overlaps(plot) == true { none } else { other })
  plots[giant] = plot
  for index, request in @requests {
    invariant is_shared_out(plots, @choices)

    if plots[index] is not none { continue }
    scale = @site(index).scale
    plots[index] = @choices[index].first_where(aside => {
      site = request.site_on(aside)
      site.scale >= scale
        and request.distance_to(site) <= furthest_step_aside
        and aside.is_free(plots)
        and not @fences.any(fence => aside.stands_on(fence))
    })

    if plots[index] is none { return false }
  }

  @plots = plots
  true
}

// The least scale at which the giant is the taller.
fn Allotment.scale_needed(self, pair: Pair) -> F64 {
  @site(pair.neighbor).scale * pair.proportion(least_lead)
}

// Moves a giant that's too short to the best plot on which it isn't, or else to the largest that it
// can have. It returns whether the giant grew.
fn Allotment.make_room(edit self, pair: Pair) -> Bool {
  (scale, needed) = (@site(pair.giant).scale, @scale_needed(pair))
  if scale >= needed { return false }

  giant = copy @requests[pair.giant]
  larger = @choices[pair.giant]
    .map(plot => giant.site_on(plot))
    .filter(site => site.scale > scale and giant.distance_to(site) <= furthest_move)
  for site in larger.sorted_by(site => -min(site.scale, needed)) {
    if @move(pair.giant, site.plot) { return true }
  }

  false
}

// A building shrinks beside any giant that's still too short.
fn Allotment.greatest_scale(self, index: Int, pairs: [Pair]) -> F64 {
  var most = 1.0
  for pair in pairs.filter(it => it.neighbor == index) {
    scale = @site(pair.giant).scale
    if scale < @scale_needed(pair) { most = min(most, scale / pair.proportion(plain_lead)) }
  }

  most
}

// Gives each request a site between these streets. `fences` are the cells that have a mark on them.
pub fn allot(requests: [Request], fences: [Cell], pairs: [Pair], streets: [Street]) -> List<Site> {
  claim result.size == requests.size and every site in result { site.plot.is_land(streets) }

  // No two buildings share any land.
  claim every i in 0..result.size {
    every j in 0..i {
      every strip: Int {
        every row: Int {
          not (result[i].plot.has(strip, row) and result[j].plot.has(strip, row))
        }
      }
    }
  }

  // No fence parts a building from its words.
  claim every i, request in requests {
    every mark: Spot {
      if fences.has(mark.cell()) and mark.at < mark.street.length {
        not is_cut_off(request, result[i].plot, mark)
      }
    }
  }

  possible = possible_plots(streets)
  choices = requests.map(request => request.choices(possible, fences))

  // Everyone gets a small plot before anyone gets a large one. The strip before a fence is held
  // back, since the fence's foot is there.
  var plots: List<Plot?> = List.filled(requests.size, none)
  for limit in [1, 2, 4, 6, 9, 12, 20, 20] {
    invariant is_shared_out(plots, choices)

    for index, ranked in choices {
      plots[index] = none
      plots[index] = ranked.first_where(
        plot => plot.area() <= limit and not plot.ends_at_fence() and plot.is_free(plots)
      )
    }
  }

  // One giant's move may free land for another. Nobody shrinks here, so this comes to an end.
  var land = Allotment { requests, fences, choices, plots }, has_grown = true
  while has_grown {
    has_grown = false
    for pair in pairs {
      if land.make_room(pair) { has_grown = true }
    }
  }

  List.filled_by(requests.size, index => {
    requests[index].site_on(land.site(index).plot, most: land.greatest_scale(index, pairs))
  })
}
