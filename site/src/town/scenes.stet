// What stands along the streets.
import ../art/pictures { Picture, compose }
import ../language/english { retell }
import ../language/meaning { meaning_of }
import ./plots { Request, Site, allot }
import ./streets { Cell, Spot, Street }
import ./survey { Reading }

// All that one phrase builds. Its words are from `first` to `last` on its street.
pub data Scene {
  street: Street,
  first: Int,
  last: Int,
  caption: Text,
  picture: Picture,
  site: Site,
}

pub fn Scene.covers(self, spot: Spot) -> Bool {
  spot.street == @street and @first <= spot.at <= @last
}

// They're in order from the back of the map to the front.
pub fn scenes_of(readings: [Reading]) -> List<Scene> {
  var requests = List<Request>(), contents = List<(Text, Picture)>(), fences = List<Cell>()
  for reading in readings {
    for phrase in reading.phrases {
      if phrase.mark is not none { fences.push(reading.spot(phrase.end).cell()) }
      if phrase.terms.is_empty() { continue }

      picture = compose(meaning_of([phrase]))
      start = reading.start + phrase.start
      requests.push(Request {
        street: reading.street,
        first: start + phrase.terms[0].start,
        last: start + phrase.terms[phrase.terms.size - 1].head,
        width: picture.width,
        height: picture.height,
      })

      contents.push((retell(phrase), picture))
    }
  }

  var scenes = List<Scene>()
  for index, site in allot(requests, fences) {
    Request { street, first, last, .. } = requests[index]
    (caption, picture) = contents[index]
    scenes.push(Scene { street, first, last, caption, picture, site })
  }

  scenes.sorted_by(scene => scene.site.plot.bottom)
}
