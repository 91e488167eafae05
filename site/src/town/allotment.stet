// Shares out the land between the streets, so that each building is near its words, on their side
// of every fence, and as close to its full size as its neighbors allow.
import ./giants { Pair, favor_giants }
import ./plots { Plot, is_shared_out, possible_plots }
import ./sites { Request, Site }
import ./streets { Cell, Spot, Street }

// The land goes out in rounds, so that everyone has a small plot before anyone has a large one.
// These are the most cells that a plot may have in each, up to the town's largest block. The last
// round is held twice, since those who choose late may give up land that an earlier one would like.
const area_limits = [1, 2, 4, 6, 9, 12, 20, 20]

// Whether this mark's fence is between the words and some of the ground that their building is on.
spec fn is_cut_off(request: Request, plot: Plot, mark: Spot) -> Bool {
  street = request.street
  (start, fence, end) = if street.is_across {
    (plot.left, 2 * (street.column + mark.at) + 1, plot.right)
  } else {
    (plot.bottom - 1, street.row + mark.at, plot.bottom)
  }

  mark.street == street and if mark.at < request.first { start < fence } else { fence < end }
}

// Gives each request a site between these streets. `fences` are the cells that have a mark on them.
pub fn allot(requests: [Request], fences: [Cell], pairs: [Pair], streets: [Street]) -> List<Site> {
  claim result.size == requests.size and every site in result { site.plot.is_land(streets) }

  // No two buildings share any land.
  claim every i in 0..result.size {
    every j in 0..i {
      every strip: Int {
        every row: Int {
          not (result[i].plot.has(strip, row) and result[j].plot.has(strip, row))
        }
      }
    }
  }

  // No fence parts a building from its words.
  claim every i, request in requests {
    every mark: Spot {
      if fences.has(mark.cell()) and mark.at < mark.street.length {
        not is_cut_off(request, result[i].plot, mark)
      }
    }
  }

  possible = possible_plots(streets)
  choices = requests.map(request => request.choices(possible, fences))

  // The strip before a fence is held back, since the fence's foot is there.
  var plots: List<Plot?> = List.filled(requests.size, none)
  for limit in area_limits {
    for index, ranked in choices {
      plots[index] = none
      plots[index] = ranked.first_where(
        plot => plot.area() <= limit and not plot.ends_at_fence() and plot.is_free(plots)
      )
    }
  }

  favor_giants(requests, fences, choices, plots, pairs)
}
