// What stands along the streets.
import ../art/extents { Extent, extent_of }
import ../art/pictures { Picture, compose }
import ../language/english { retell }
import ../language/meaning { meaning_of }
import ./plots { Request, Site, allot }
import ./streets { Cell, Spot, Street }
import ./survey { Reading }

// All that one phrase builds. Its words are from `first` to `last` on its street.
pub data Scene {
  street: Street,
  first: Int,
  last: Int,
  caption: Text,
  picture: Picture,
  extent: Extent,
  site: Site,
}

// Where the middle of the picture's foot goes, so that its whole extent stands on the site.
pub fn Scene.origin(self) -> (F64, F64) {
  (
    @site.x - (@extent.left + @extent.right) / 2.0 * @site.scale,
    @site.y + @extent.bottom * @site.scale,
  )
}

pub fn Scene.covers(self, spot: Spot) -> Bool {
  spot.street == @street and @first <= spot.at <= @last
}

// They're in order from the back of the map to the front.
pub fn scenes_of(readings: [Reading]) -> List<Scene> {
  var requests = List<Request>(), contents = List<(Text, Picture, Extent)>(), fences = List<Cell>()
  for reading in readings {
    for phrase in reading.phrases {
      if phrase.mark is not none { fences.push(reading.spot(phrase.end).cell()) }
      if phrase.terms.is_empty() { continue }

      picture = compose(meaning_of([phrase]))
      extent = extent_of(picture)
      start = reading.start + phrase.start
      requests.push(Request {
        street: reading.street,
        first: start + phrase.terms[0].start,
        last: start + phrase.terms[phrase.terms.size - 1].head,
        width: extent.width(),
        height: extent.height(),
      })

      contents.push((retell(phrase), picture, extent))
    }
  }

  var scenes = List<Scene>()
  for index, site in allot(requests, fences) {
    Request { street, first, last, .. } = requests[index]
    (caption, picture, extent) = contents[index]
    scenes.push(Scene { street, first, last, caption, picture, extent, site })
  }

  scenes.sorted_by(scene => scene.site.plot.bottom)
}
