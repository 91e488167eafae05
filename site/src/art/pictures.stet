// Fits the things of a phrase together as its links say. Here x counts from a picture's middle, and
// y up from the ground.
import ../language/meaning { Entity }
import ../language/things { Thing }
import ./shapes { Opening, depth_of, floats, is_animal, scale_of, seat_of, shape_of }

const hover_height = 26.0
const gap = 4.0

// How far a wonky thing leans for each unit of its height. styles/art.css does the leaning.
pub const lean = 0.25

pub type Part =
  | figure(thing: Thing, opening: Opening)
  | rim(thing: Thing)
  | cutaway(width: F64, height: F64)
  | trestle(width: F64, height: F64)

pub data Piece { part: Part, x: F64 = 0.0, y: F64 = 0.0, scale: F64 = 1.0 }

// `air` is the empty height beneath a picture in which everything floats.
pub data Picture { pieces: List<Piece> = [], width: F64 = 0.0, height: F64 = 0.0, air: F64 = 0.0 }

// Draws another picture in front, and grows to take it in.
fn Picture.add(edit self, other: Picture, x: F64, y: F64, scale: F64 = 1.0) {
  for piece in other.pieces {
    @pieces.push(Piece {
      part: piece.part,
      x: x + piece.x * scale,
      y: y + piece.y * scale,
      scale: piece.scale * scale,
    })
  }

  @width = max(@width, other.width * scale + 2.0 * x.abs())
  @height = max(@height, y + other.height * scale)
}

fn air_under(thing: Thing) -> F64 {
  if floats(thing) { hover_height } else { 0.0 }
}

fn alone(thing: Thing, scale: F64, opening: Opening = Opening {}) -> Picture {
  shape = shape_of(thing)
  air = air_under(thing)
  balloons = if thing.mood == :festive { 22.0 } else { 0.0 }
  Picture {
    pieces: [Piece { part: :figure(thing, opening), y: air, scale }],
    width: (shape.width + opening.span - Opening {}.span) * scale,
    height: (shape.height + balloons + opening.rise - Opening {}.rise) * scale + air,
    air,
  }
}

// The point that's this far up the middle of a figure.
fn point_on(thing: Thing, scale: F64, height: F64) -> (F64, F64) {
  (if thing.has(:wonky) { height * scale * lean } else { 0.0 }, air_under(thing) + height * scale)
}

fn beside(left: Picture, right: Picture) -> Picture {
  if left.pieces.is_empty() { return right }
  var both = Picture { air: min(left.air, right.air) }
  both.add(left, -(right.width + gap) / 2.0, 0.0)
  both.add(right, (left.width + gap) / 2.0, 0.0)
  both
}

fn Picture.only_thing(self) -> Thing? {
  if @pieces.size == 1 and @pieces[0].part is :figure(thing, _) { thing } else { none }
}

// The height of its lowest part, which may hang below its foot.
fn Picture.underside(self) -> F64 {
  var lowest = @air
  for piece in @pieces {
    :figure(thing, _) = piece.part else continue
    lowest = min(lowest, piece.y - depth_of(thing) * piece.scale)
  }

  lowest
}

fn upon(top: Picture, base: Picture) -> Picture {
  host = base.only_thing() else return on_trestle(top, base)

  // Scenery swells to bear its load.
  most = if host.noun is :hill | :pond | :cloud | :moon { 1.5 } else { 1.0 }
  scale = base.pieces[0].scale * (1.5 * top.width / base.width).clamp(1.0, most)
  (forward, up) = seat_of(host)
  (middle, y) = point_on(host, scale, up)
  x = middle + forward * scale
  var both = alone(host, scale)

  // Several things need a plank to stand on.
  if top.pieces.any(piece => piece.x.abs() > both.width * 0.2) {
    both.pieces.push(Piece { part: :trestle(top.width, 0.0), x, y })
  }

  // No flame or lightning hangs over an animal's face.
  both.add(top, x, y - if is_animal(host) { top.underside() } else { top.air })
  both
}

fn on_trestle(top: Picture, below: Picture) -> Picture {
  width = max(below.width + 3.0 * gap, top.width)
  height = below.height + 2.0 * gap
  var both = Picture { pieces: [Piece { part: :trestle(width, height) }], width }
  both.add(below, 0.0, 0.0)
  both.add(top, 0.0, height - top.air)
  both
}

// What floats can simply hover, and a bridge or a tree stretches. Anything else needs stilts.
fn over(top: Picture, below: Picture) -> Picture {
  if top.air > 0.0 {
    var both = below
    both.add(top, 0.0, below.height - top.air * 0.4)
    return both
  }

  if top.only_thing() is some(shelter)
      and shelter.noun is :bridge | :tree
      and not shelter.is_tiny() {
    scale = top.pieces[0].scale
    span = max(Opening {}.span, (below.width + 3.0 * gap) / scale)
    rise = max(Opening {}.rise, (below.height + 2.0 * gap) / scale)
    var both = alone(shelter, scale, Opening { span, rise })
    both.add(below, 0.0, 0.0)
    return both
  }

  on_trestle(top, below)
}

// What's in several things is drawn in the widest of them.
fn inside(guest: Picture, hosts: [Entity]) -> Picture {
  widest = hosts.max_by(host => picture_of(host.thing).width) else panic("a group has a thing")
  row_of(hosts.map(host => {
    if host == widest { held_by(guest, host.thing) } else { picture_of(host.thing) }
  }))
}

// How far it can sink behind something, and still leave most of each figure in sight.
fn Picture.safe_depth(self) -> F64 {
  var depth = @height
  for piece in @pieces {
    :figure(thing, _) = piece.part else continue
    depth = min(depth, piece.y + shape_of(thing).perch * piece.scale * 0.3)
  }

  depth - @air
}

// A host swells, and its guest may shrink. A guest that's still too big bursts out on top.
fn held_by(guest: Picture, host: Thing) -> Picture {
  shape = shape_of(host)
  most = if shape.hold is :rim(_) and not host.is_tiny() { 2.8 } else { 1.3 }
  scale = scale_of(host) * (0.85 * guest.width / picture_of(host).width).clamp(1.3, most)
  var both = alone(host, scale)
  match shape.hold {
    :cutaway(width, height, sill)
        if guest.scale_to_fit(width * scale, height * scale + guest.air) > 0.55 => {
      (x, y) = point_on(host, scale, sill)
      fit = min(1.0, min(width * scale / guest.width, height * scale / (guest.height - guest.air)))
        * 0.92
      both.pieces.push(Piece { part: :cutaway(width, height), x, y, scale })
      both.add(guest, x, y - guest.air * fit, fit)
    }
    :rim(height) => {
      (x, y) = point_on(host, scale, height)
      fit = (both.width * 0.8 / guest.width).clamp(0.7, 1.0)
      depth = min(height * scale * 0.7, guest.safe_depth() * fit)
      both.add(guest, x, y - depth - guest.air * fit, fit)
      both.pieces.push(Piece { part: :rim(host), y: both.air, scale })
    }
    else => return peeping(guest, host)
  }

  both
}

fn peeping(guest: Picture, host: Thing) -> Picture {
  (x, y) = point_on(host, scale_of(host), shape_of(host).perch)
  var both = Picture { air: air_under(host) }
  depth = min(guest.safe_depth(), (y - both.air) * 0.6)
  both.add(guest, x, y - depth - guest.air)
  both.add(picture_of(host), 0.0, 0.0)
  both
}

// It's never enlarged.
pub fn Picture.scale_to_fit(self, width: F64, height: F64) -> F64 {
  min(1.0, min(width / @width, height / @height))
}

pub fn picture_of(thing: Thing) -> Picture { alone(thing, scale_of(thing)) }

pub fn row_of(pictures: [Picture]) -> Picture {
  var row = Picture {}
  for picture in pictures { row = beside(row, picture) }

  row
}

// The picture comes from the same meaning that wishes are judged by.
pub fn compose(phrase: [Entity]) -> Picture {
  var picture = Picture {}
  for number in Set.of(phrase.map(entity => entity.group)) {
    group = phrase.filter(entity => entity.group == number)
    row = row_of(group.map(entity => picture_of(entity.thing)))
    picture = match group[0].link {
      :upon => upon(picture, row)
      :inside => inside(picture, group)
      :over => over(picture, row)
      :under => over(row, picture)
      :beside | :plus => beside(picture, row)
    }
  }

  picture
}
