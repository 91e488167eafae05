// Fits the things of a phrase together as its links say. Here x counts from a picture's middle, and
// y up from the ground.
import ../language/grammar { Phrase }
import ../language/meaning { Entity, meaning_of }
import ../language/things { Thing }
import ./shapes {
  Mouth, Opening, depth_of, floats, is_animal, neck_of, scale_of, seat_of, shape_of,
}

const hover_height = 26.0
const gap = 4.0

// How much a thing grows when another is seen inside it.
const least_swell = 1.3

// How far a wonky thing leans for each unit of its height. styles/art.css does the leaning.
pub const lean = 0.25

pub type Part =
  | figure(thing: Thing, opening: Opening)
  | rim(thing: Thing)
  | hole(thing: Thing, breach: Mouth)
  | lip(thing: Thing, breach: Mouth)
  | cutaway(width: F64, height: F64)
  | trestle(width: F64, height: F64)

pub data Piece { part: Part, x: F64 = 0.0, y: F64 = 0.0, scale: F64 = 1.0 }

// `air` is the empty height beneath a picture in which everything floats.
pub data Picture { pieces: List<Piece> = [], width: F64 = 0.0, height: F64 = 0.0, air: F64 = 0.0 }

// Draws another picture in front, and grows to take it in.
fn Picture.add(edit self, other: Picture, x: F64, y: F64, scale: F64 = 1.0) {
  for piece in other.pieces {
    @pieces.push(Piece {
      part: piece.part,
      x: x + piece.x * scale,
      y: y + piece.y * scale,
      scale: piece.scale * scale,
    })
  }

  @width = max(@width, other.width * scale + 2.0 * x.abs())
  @height = max(@height, y + other.height * scale)
}

fn air_under(thing: Thing) -> F64 {
  if floats(thing) { hover_height } else { 0.0 }
}

fn alone(thing: Thing, scale: F64, opening: Opening = Opening {}) -> Picture {
  shape = shape_of(thing)
  air = air_under(thing)
  balloons = if thing.mood == :festive { 22.0 } else { 0.0 }
  Picture {
    pieces: [Piece { part: :figure(thing, opening), y: air, scale }],
    width: (shape.width + opening.span - Opening {}.span) * scale,
    height: (shape.height + balloons + opening.rise - Opening {}.rise) * scale + air,
    air,
  }
}

// The point that's this far up the middle of a figure.
fn point_on(thing: Thing, scale: F64, height: F64) -> (F64, F64) {
  (if thing.has(:wonky) { height * scale * lean } else { 0.0 }, air_under(thing) + height * scale)
}

fn beside(left: Picture, right: Picture) -> Picture {
  if left.pieces.is_empty() { return right }
  var both = Picture { air: min(left.air, right.air) }
  both.add(left, -(right.width + gap) / 2.0, 0.0)
  both.add(right, (left.width + gap) / 2.0, 0.0)
  both
}

fn Picture.only_thing(self) -> Thing? {
  if @pieces.size == 1 and @pieces[0].part is :figure(thing, _) { thing } else { none }
}

// The height of its lowest part, which may hang below its foot.
fn Picture.underside(self) -> F64 {
  var lowest = @air
  for piece in @pieces {
    :figure(thing, _) = piece.part else continue
    lowest = min(lowest, piece.y - depth_of(thing) * piece.scale)
  }

  lowest
}

fn upon(top: Picture, base: Picture) -> Picture {
  host = base.only_thing() else return on_trestle(top, base)

  // Scenery swells to bear its load.
  most = if host.noun is :hill | :pond | :cloud | :moon { 1.5 } else { 1.0 }
  scale = base.pieces[0].scale * (1.5 * top.width / base.width).clamp(1.0, most)
  (forward, up) = seat_of(host)
  (middle, y) = point_on(host, scale, up)
  x = middle + forward * scale
  var both = alone(host, scale)

  // Several things need a plank to stand on.
  if top.pieces.any(piece => piece.x.abs() > both.width * 0.2) {
    both.pieces.push(Piece { part: :trestle(top.width, 0.0), x, y })
  }

  // No flame or lightning hangs over an animal's face.
  both.add(top, x, y - if is_animal(host) { top.underside() } else { top.air })
  both
}

fn on_trestle(top: Picture, below: Picture) -> Picture {
  width = max(below.width + 3.0 * gap, top.width)
  height = below.height + 2.0 * gap
  var both = Picture { pieces: [Piece { part: :trestle(width, height) }], width }
  both.add(below, 0.0, 0.0)
  both.add(top, 0.0, height - top.air)
  both
}

// What floats can simply hover, and a bridge or a tree stretches. Anything else needs stilts.
fn over(top: Picture, below: Picture) -> Picture {
  if top.air > 0.0 {
    var both = below
    both.add(top, 0.0, below.height - top.air * 0.4)
    return both
  }

  if top.only_thing() is some(shelter)
      and shelter.noun is :bridge | :tree
      and not shelter.is_tiny() {
    scale = top.pieces[0].scale
    span = max(Opening {}.span, (below.width + 3.0 * gap) / scale)
    rise = max(Opening {}.rise, (below.height + 2.0 * gap) / scale)
    var both = alone(shelter, scale, Opening { span, rise })
    both.add(below, 0.0, 0.0)
    return both
  }

  on_trestle(top, below)
}

// What's in several things is drawn in the widest of them.
fn inside(guests: [Picture], hosts: [Entity]) -> List<Picture> {
  widest = hosts.max_by(host => picture_of(host.thing).width) else panic("a group has a thing")
  hosts.map(host => if host == widest {
    held_by(guests, host.thing)
  } else {
    picture_of(host.thing)
  })
}

// How far it can sink behind something, and still leave most of each figure in sight.
fn Picture.safe_depth(self) -> F64 {
  var depth = @height
  for piece in @pieces {
    :figure(thing, _) = piece.part else continue
    depth = min(depth, piece.y + shape_of(thing).perch * piece.scale * 0.3)
  }

  depth - @air
}

fn Picture.lowered(self, distance: F64) -> Picture {
  var picture = Picture {}
  picture.add(self, 0.0, -distance)
  picture
}

// Whatever is in a thing has to come down to it, even if it floats.
fn Picture.grounded(self) -> Picture { @lowered(@air) }

// Where each one's middle is, if they stand in a row.
fn middles_of(row: [Picture]) -> List<F64> {
  widths = row.map(picture => picture.width + gap)
  List.filled_by(row.size, i => (widths[..i].sum() - widths[i + 1..].sum()) / 2.0)
}

// How wide a host has to be for everything in a row to stand well within it.
fn footing_for(row: [Picture]) -> F64 {
  var reach = 0.0
  for index, x in middles_of(row) { reach = max(reach, x.abs() + 0.3 * row[index].width) }
  2.0 * reach
}

// The scale that's nearest to the one wanted, of those that a host can swell to.
fn swollen(host: Thing, wanted: F64, least: F64 = least_swell) -> F64 {
  wanted.clamp(
    scale_of(host) * least,
    scale_of(host) * if host.is_tiny() { least_swell } else { 2.8 },
  )
}

// A host swells, and its guests may shrink. Each guest is one thing, or one stack of things.
fn held_by(guests: [Picture], host: Thing) -> Picture {
  match shape_of(host).hold {
    :cutaway(width, height, sill) => housed(guests, host, width, height, sill)
    :rim(height) => behind_rim(guests.map(guest => guest.grounded()), host, height)
    :top => peeping(guests.map(guest => guest.grounded()), host)
  }
}

// Those who'd fit the room by themselves share it, and the rest burst out on top.
fn housed(guests: [Picture], host: Thing, width: F64, height: F64, sill: F64) -> Picture {
  var indoors = Picture {}, outdoors = Picture {}
  usual = scale_of(host) * least_swell
  for guest in guests {
    if guest.scale_to_fit(width * usual, height * usual + guest.air) > 0.55 {
      indoors = beside(indoors, guest.grounded())
    } else {
      // A flame or lightning ends in the breach, and not over the host's face.
      outdoors = beside(outdoors, guest.lowered(guest.underside()))
    }
  }

  neck = neck_of(host)
  widest = neck.width * 2.6
  wanted = max(0.6 * indoors.width / width, outdoors.width / widest)
  scale = swollen(host, wanted, least: if indoors.pieces.is_empty() { 1.0 } else { least_swell })
  var all = alone(host, scale)

  if not outdoors.pieces.is_empty() {
    fit = min(1.0, widest * scale / outdoors.width)
    breach = neck.burst_to(outdoors.width * fit / scale)
    (x, y) = point_on(host, scale, breach.height)
    depth = min(outdoors.safe_depth() * fit, (breach.height - neck.height) * scale * 0.7)
    all.pieces.push(Piece { part: :hole(host, breach), y: all.air, scale })
    all.add(outdoors, x + neck.x * scale, y - depth, fit)
    all.pieces.push(Piece { part: :lip(host, breach), y: all.air, scale })
  }

  if not indoors.pieces.is_empty() {
    (x, y) = point_on(host, scale, sill)
    all.pieces.push(Piece { part: :cutaway(width, height), x, y, scale })
    all.add(indoors, x, y, indoors.scale_to_fit(width * scale, height * scale) * 0.92)
  }

  all
}

fn behind_rim(guests: [Picture], host: Thing, height: F64) -> Picture {
  row = row_of(guests)
  scale = swollen(host, 0.85 * row.width / shape_of(host).width)
  var all = alone(host, scale)
  (x, y) = point_on(host, scale, height)
  fit = min((all.width * 0.8 / row.width).clamp(0.7, 1.0), all.width * 0.85 / footing_for(guests))
  all.add(row, x, y - min(height * scale * 0.7, row.safe_depth() * fit), fit)
  all.pieces.push(Piece { part: :rim(host), y: all.air, scale })
  all
}

fn peeping(guests: [Picture], host: Thing) -> Picture {
  wanted = footing_for(guests) / neck_of(host).width
  scale = swollen(host, wanted, least: 1.0)
  fit = min(1.0, scale / wanted)
  (x, y) = point_on(host, scale, neck_of(host).height)
  var all = Picture { air: air_under(host) }
  for index, middle in middles_of(guests) {
    depth = min(guests[index].safe_depth() * fit, (y - all.air) * 0.6)
    all.add(guests[index], x + middle * fit, y - depth, fit)
  }

  all.add(alone(host, scale), 0.0, 0.0)
  all
}

// It's never enlarged.
pub fn Picture.scale_to_fit(self, width: F64, height: F64) -> F64 {
  min(1.0, min(width / @width, height / @height))
}

pub fn picture_of(thing: Thing) -> Picture { alone(thing, scale_of(thing)) }

fn row_of(pictures: [Picture]) -> Picture {
  var row = Picture {}
  for picture in pictures { row = beside(row, picture) }

  row
}

// The picture comes from the same meaning that wishes are judged by.
pub fn compose(phrase: [Entity]) -> Picture {
  // What stands side by side so far.
  var stacks = List<Picture>()
  for number in Set.of(phrase.map(entity => entity.group)) {
    group = phrase.filter(entity => entity.group == number)
    things = group.map(entity => picture_of(entity.thing))
    stacks = match group[0].link {
      :upon => [upon(row_of(stacks), row_of(things))]
      :inside => inside(stacks, group)
      :over => [over(row_of(stacks), row_of(things))]
      :under => [over(row_of(things), row_of(stacks))]
      :beside | :plus => stacks + things
    }
  }

  row_of(stacks)
}

pub fn picture_of_phrase(phrase: Phrase) -> Picture { compose(meaning_of([phrase])) }

// All that a run builds, in a row with no fences.
pub fn picture_of_run(phrases: [Phrase]) -> Picture {
  row_of(phrases.filter(phrase => not phrase.terms.is_empty()).map(picture_of_phrase))
}
