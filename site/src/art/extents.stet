// How far a picture's drawing reaches. That can be well past the width and height by which things
// are fitted together, since those leave out what figure.stet adds to a body.
import ../language/things { Thing }
import ./pictures { Part, Picture, lean }
import ./shapes { Mouth, Opening, depth_of, has_wings, shape_of, sign_place, sign_radius }

// How far a wonky thing sinks for each unit to the right of its middle. styles/art.css tilts it.
const tilt = 0.035

// As in a picture, x counts from the middle, and y up from the ground.
pub data Extent { left: F64 = 0.0, right: F64 = 0.0, bottom: F64 = 0.0, top: F64 = 0.0 }

pub fn Extent.width(self) -> F64 { @right - @left }
pub fn Extent.height(self) -> F64 { @top - @bottom }

fn centered(half_width: F64, top: F64) -> Extent {
  Extent { left: -half_width, right: half_width, top }
}

fn Extent.take_in(edit self, other: Extent, x: F64 = 0.0, y: F64 = 0.0, scale: F64 = 1.0) {
  @left = min(@left, x + other.left * scale)
  @right = max(@right, x + other.right * scale)
  @bottom = min(@bottom, y + other.bottom * scale)
  @top = max(@top, y + other.top * scale)
}

fn figure_extent(thing: Thing, opening: Opening) -> Extent {
  shape = shape_of(thing)
  (width, height) = (shape.width, shape.height)
  raised = opening.rise - Opening {}.rise
  var extent = centered((width + opening.span - Opening {}.span) / 2.0, height + raised)
  extent.bottom = -depth_of(thing)

  disc = Extent { ..centered(sign_radius, sign_radius), bottom: -sign_radius }
  for index in 0..thing.purposes.size {
    sign = sign_place(thing, index)
    extent.take_in(disc, x: sign.x, y: sign.y + raised, scale: sign.scale)
  }

  if has_wings(thing) {
    extent.take_in(centered(width * 0.26 + 32.0, height * 0.48 + 24.0), y: raised)
  }

  if thing.mood == :festive {
    extent.take_in(centered(width * 0.5 + 7.0, height * 0.8 + 36.5), y: raised)
  }

  if thing.has(:snowy) {
    extent.take_in(centered(width * 0.48 + 2.0, height * 1.2 + 2.0), y: raised)
  }

  leaning(thing, extent)
}

fn breach_extent(breach: Mouth) -> Extent {
  half = breach.width / 2.0
  Extent { left: breach.x - half, right: breach.x + half, top: breach.height + 9.0 }
}

fn leaning(thing: Thing, extent: Extent) -> Extent {
  if not thing.has(:wonky) { return extent }
  Extent {
    left: extent.left + extent.bottom * lean,
    right: extent.right + extent.top * lean,
    bottom: extent.bottom - extent.right * tilt,
    top: extent.top - extent.left * tilt,
  }
}

fn part_extent(part: Part) -> Extent {
  match part {
    :figure(thing, opening) => figure_extent(thing, opening)
    :rim(_) => Extent {}  // It's a part of its figure, drawn again.
    :hole(thing, breach) | :lip(thing, breach) => leaning(thing, breach_extent(breach))
    :cutaway(width, height) => centered(width / 2.0, height)
    :trestle(width, height) => centered(width / 2.0 + 2.0, height)
  }
}

// It leaves out light and smoke, which may drift anywhere.
pub fn extent_of(picture: Picture) -> Extent {
  var extent = Extent {}
  for piece in picture.pieces {
    extent.take_in(part_extent(piece.part), x: piece.x, y: piece.y, scale: piece.scale)
  }

  extent
}
