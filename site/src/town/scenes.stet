// What stands along the streets.
import ../art/extents { Extent, extent_of }
import ../art/pictures { Picture, compose, picture_of }
import ../art/shapes { scale_of, shape_of }
import ../language/english { retell }
import ../language/grammar { Phrase }
import ../language/meaning { meaning_of }
import ../language/things { Thing }
import ./allotment { allot }
import ./giants { Pair }
import ./sites { Request, Site }
import ./streets { Cell, Spot, Street }
import ./survey { Reading }
import ./units { strips_to_pixels }

// All that one phrase builds. Its words are from `first` to `last` on its street.
pub data Scene {
  street: Street,
  first: Int,
  last: Int,
  caption: Text,
  picture: Picture,
  extent: Extent,
  site: Site,
}

// Where the middle of the picture's foot goes, so that its whole extent stands on the site.
pub fn Scene.origin(self) -> (F64, F64) {
  (
    @site.x - (@extent.left + @extent.right) / 2.0 * @site.scale,
    @site.y + @extent.bottom * @site.scale,
  )
}

// Where one of a household stands. They make a row from the building's left, which keeps to its
// plot.
pub fn Scene.resident_x(self, index: Int, household: Int) -> F64 {
  width = 20.0
  first = strips_to_pixels(@site.plot.left) + width / 2.0
  last = strips_to_pixels(@site.plot.right) - width / 2.0
  row = min(F64(household - 1) * width, last - first)
  start = max(first, min(@site.x - @extent.width() * @site.scale / 2.0 + 6.0, last - row))
  start + row * F64(index) / F64(max(household - 1, 1))
}

pub fn Scene.covers(self, spot: Spot) -> Bool {
  spot.street == @street and @first <= spot.at <= @last
}

fn body_height(thing: Thing) -> F64 { shape_of(thing).height * scale_of(thing) }
fn whole_height(thing: Thing) -> F64 { extent_of(picture_of(thing)).height() }

// How many times as tall a lone giant is as a lone thing with no adjectives, if it's the taller.
// That's judged both with and without trimmings such as balloons, and the closer of the two counts.
fn height_ratio(giant: Phrase, plain: Phrase) -> F64? {
  ([large], [small]) = (giant.terms, plain.terms) else return none
  if not large.thing.is_giant() or not small.thing.adjectives.is_empty() { return none }
  ratios = [
    body_height(large.thing) / body_height(small.thing),
    whole_height(large.thing) / whole_height(small.thing),
  ]
  ratios.filter(ratio => ratio > 1.0).min()
}

// They're in order from the back of the map to the front. `streets` are those that the map has.
pub fn scenes_of(readings: [Reading], streets: [Street] = Street.all) -> List<Scene> {
  var requests = List<Request>(), contents = List<(Text, Picture, Extent)>(), fences = List<Cell>()
  var pairs = List<Pair>()
  for reading in readings {
    for place, phrase in reading.phrases {
      if phrase.mark is not none { fences.push(reading.spot(phrase.end).cell()) }
      if phrase.terms.is_empty() { continue }

      if reading.phrases.get(place - 1) is some(before) and before.mark == :comma {
        (last, next) = (requests.size - 1, requests.size)
        if height_ratio(before, phrase) is some(ratio) {
          pairs.push(Pair { giant: last, neighbor: next, ratio })
        }

        if height_ratio(phrase, before) is some(ratio) {
          pairs.push(Pair { giant: next, neighbor: last, ratio })
        }
      }

      picture = compose(meaning_of([phrase]))
      extent = extent_of(picture)
      start = reading.start + phrase.start
      requests.push(Request {
        street: reading.street,
        first: start + phrase.terms[0].start,
        last: start + phrase.terms[phrase.terms.size - 1].head,
        width: extent.width(),
        height: extent.height(),
      })

      contents.push((retell(phrase), picture, extent))
    }
  }

  var scenes = List<Scene>()
  for index, site in allot(requests, fences, pairs, streets) {
    Request { street, first, last, .. } = requests[index]
    (caption, picture, extent) = contents[index]
    scenes.push(Scene { street, first, last, caption, picture, extent, site })
  }

  scenes.sorted_by(scene => scene.site.plot.bottom)
}
