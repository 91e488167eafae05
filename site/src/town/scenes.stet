// What stands along the streets.
import ../art/extents { Extent, extent_of }
import ../art/pictures { Picture, picture_of, picture_of_phrase }
import ../art/shapes { scale_of, shape_of }
import ../language/english { retell }
import ../language/grammar { Phrase }
import ../language/things { Thing }
import ./allotment { allot }
import ./giants { Pair }
import ./sites { Request, Site }
import ./streets { Cell, Spot, Street }
import ./survey { Reading }
import ./units { strips_to_pixels }

// All that one phrase builds. Its words are from `first` to `last` on its street.
pub data Scene {
  street: Street,
  first: Int,
  last: Int,
  caption: Text,
  picture: Picture,
  extent: Extent,
  site: Site,
}

// Where the middle of the picture's foot goes, so that its whole extent stands on the site.
pub fn Scene.origin(self) -> (F64, F64) {
  (
    @site.x - (@extent.left + @extent.right) / 2.0 * @site.scale,
    @site.y + @extent.bottom * @site.scale,
  )
}

// Where one of a household stands. They make a row from the building's left, which keeps to its
// plot.
pub fn Scene.resident_x(self, index: Int, household: Int) -> F64 {
  width = 20.0
  first = strips_to_pixels(@site.plot.left) + width / 2.0
  last = strips_to_pixels(@site.plot.right) - width / 2.0
  row = min(F64(household - 1) * width, last - first)
  start = max(first, min(@site.x - @extent.width() * @site.scale / 2.0 + 6.0, last - row))
  start + row * F64(index) / F64(max(household - 1, 1))
}

pub fn Scene.covers(self, spot: Spot) -> Bool {
  spot.street == @street and @first <= spot.at <= @last
}

fn body_height(thing: Thing) -> F64 { shape_of(thing).height * scale_of(thing) }
fn whole_height(thing: Thing) -> F64 { extent_of(picture_of(thing)).height() }

// How many times as tall a lone giant is as a lone thing with no adjectives, if it's the taller.
// That's judged both with and without trimmings such as balloons, and the closer of the two counts.
fn height_ratio(giant: Phrase, plain: Phrase) -> F64? {
  ([large], [small]) = (giant.terms, plain.terms) else return none
  if not large.thing.is_giant() or not small.thing.adjectives.is_empty() { return none }
  ratios = [
    body_height(large.thing) / body_height(small.thing),
    whole_height(large.thing) / whole_height(small.thing),
  ]
  ratios.filter(ratio => ratio > 1.0).min()
}

// A scene that has no site yet.
data Draft { phrase: Phrase, start: Spot, request: Request, picture: Picture, extent: Extent }

fn Draft.new(reading: Reading, phrase: Phrase) -> Draft {
  start = reading.spot(phrase.start)
  picture = picture_of_phrase(phrase)
  extent = extent_of(picture)
  request = Request {
    street: start.street,
    first: start.at + phrase.terms[0].start,
    last: start.at + phrase.terms[phrase.terms.size - 1].head,
    width: extent.width(),
    height: extent.height(),
  }

  Draft { phrase, start, request, picture, extent }
}

fn Draft.built_on(take self, site: Site) -> Scene {
  Draft { phrase, request, picture, extent, .. } = take self
  Request { street, first, last, .. } = request
  Scene { street, first, last, caption: retell(phrase), picture, extent, site }
}

// Where the next phrase starts, if this one ends with a comma.
fn Draft.beyond_comma(self) -> Spot? {
  if @phrase.mark != :comma { return none }
  comma_at = @start.at + @phrase.end - @phrase.start
  Spot { ..@start, at: comma_at + 1 }
}

// Each giant that has to stay taller than its neighbor, on either side of a comma.
fn pairs_among(drafts: [Draft]) -> List<Pair> {
  var pairs = List<Pair>()
  for before, draft in drafts {
    beyond = draft.beyond_comma() else continue
    after = drafts.find_where(it => it.start == beyond) else continue
    for (giant, neighbor) in [(before, after), (after, before)] {
      ratio = height_ratio(drafts[giant].phrase, drafts[neighbor].phrase) else continue
      pairs.push(Pair { giant, neighbor, ratio })
    }
  }

  pairs
}

// They're in order from the back of the map to the front. `streets` are those that the map has.
pub fn scenes_of(readings: [Reading], streets: [Street] = Street.all) -> List<Scene> {
  var drafts = List<Draft>(), fences = List<Cell>()
  for reading in readings {
    for phrase in reading.phrases {
      if phrase.mark is not none { fences.push(reading.spot(phrase.end).cell()) }
      if not phrase.terms.is_empty() { drafts.push(Draft(reading, phrase)) }
    }
  }

  sites = allot(drafts.map(draft => draft.request), fences, pairs_among(drafts), streets)
  var scenes = List<Scene>()
  for index, draft in take drafts { scenes.push(draft.built_on(sites[index])) }

  scenes.sorted_by(scene => scene.site.plot.bottom)
}
