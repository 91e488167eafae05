// Keeps a giant taller than its neighbor beyond a comma, once every building has a plot. The giant
// takes free land, then others step aside, and as a last resort the neighbor shrinks.
import ./plots { Plot, is_shared_out }
import ./sites { Request, Site }
import ./streets { Cell }

// Two requests, of which the giant is `ratio` times as tall at full size, and has to stay the
// taller.
pub data Pair { giant: Int, neighbor: Int, ratio: F64 } where ratio > 1.0

// A figure can be this much shorter than its shape, so a smaller lead might not show.
const least_lead = 1.06

// If a neighbor has to shrink at all, it leaves its giant a lead that's plain to see.
const plain_lead = 1.15

// The giant's scale over its neighbor's, if it's to have this lead or all that it has at full size.
fn Pair.proportion(self, lead: F64) -> F64 { min(1.0, lead / @ratio) }

// A giant may go about two cells back from its street, and whoever makes way for it about one. Any
// further off, they'd seem to belong to other words.
const furthest_move = 450.0
const furthest_step_aside = 250.0

// Who has which plot, as the giants bargain for more.
type Bargain { requests: [Request], fences: [Cell], choices: [List<Plot>], plots: List<Plot?> }
  claim is_shared_out(@plots, @choices)

fn Bargain.site(self, index: Int) -> Site {
  plot = @plots[index] else panic("there's more land between two fences than there can be phrases")
  @requests[index].site_on(plot)
}

// It's refused unless everyone in the way can step aside to free land, without shrinking.
fn Bargain.move(edit self, giant: Int, plot: Plot) -> Bool {
  proved require 0 <= giant < @choices.size and @choices[giant].has(plot)

  var plots: List<Plot?> =
    @plots.map(other => if other?.overlaps(plot) == true { none } else { other })
  plots[giant] = plot
  for index, request in @requests {
    if plots[index] is not none { continue }
    scale = @site(index).scale
    plots[index] = @choices[index].first_where(aside => {
      site = request.site_on(aside)
      site.scale >= scale
        and request.distance_to(site) <= furthest_step_aside
        and aside.is_free(plots)
        and not @fences.any(fence => aside.stands_on(fence))
    })

    if plots[index] is none { return false }
  }

  @plots = plots
  true
}

// The least scale at which the giant is the taller.
fn Bargain.scale_needed(self, pair: Pair) -> F64 {
  @site(pair.neighbor).scale * pair.proportion(least_lead)
}

// Moves a giant that's too short to the best plot on which it isn't, or else to the largest that it
// can have. It returns whether the giant grew.
fn Bargain.make_room(edit self, pair: Pair) -> Bool {
  (scale, needed) = (@site(pair.giant).scale, @scale_needed(pair))
  if scale >= needed { return false }

  giant = copy @requests[pair.giant]
  larger = @choices[pair.giant]
    .map(plot => giant.site_on(plot))
    .filter(site => site.scale > scale and giant.distance_to(site) <= furthest_move)
  for site in larger.sorted_by(site => -min(site.scale, needed)) {
    if @move(pair.giant, site.plot) { return true }
  }

  false
}

// A building shrinks beside any giant that's still too short.
fn Bargain.greatest_scale(self, index: Int, pairs: [Pair]) -> F64 {
  var most = 1.0
  for pair in pairs.filter(it => it.neighbor == index) {
    scale = @site(pair.giant).scale
    if scale < @scale_needed(pair) { most = min(most, scale / pair.proportion(plain_lead)) }
  }

  most
}

// Returns each request's site, once the giants have had their way. `choices` are each request's
// plots with the best first, and `plots` are the ones that they start with.
pub fn favor_giants(
  requests: [Request],
  fences: [Cell],
  choices: [List<Plot>],
  take plots: List<Plot?>,
  pairs: [Pair],
) -> List<Site> {
  proved require plots.size == requests.size and is_shared_out(plots, choices)
  claim result.size == requests.size
  claim every i, site in result {
    choices[i].has(site.plot) and every j in 0..i { not result[j].plot.overlaps(site.plot) }
  }

  // One giant's move may free land for another. Nobody shrinks here, so this comes to an end.
  var land = Bargain { requests, fences, choices, plots }, has_grown = true
  while has_grown {
    has_grown = false
    for pair in pairs {
      if land.make_room(pair) { has_grown = true }
    }
  }

  List.filled_by(requests.size, index => {
    requests[index].site_on(land.site(index).plot, most: land.greatest_scale(index, pairs))
  })
}
