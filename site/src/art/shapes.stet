// The measurements of the drawn figures, by which they're fitted together.
import ../language/things { Stature, Thing }
import ../language/words { Noun }

// How a figure holds what's in it. That's seen through a cutaway, peeps over the top, or sits
// behind a low rim.
pub type Hold = cutaway(width: F64, height: F64, sill: F64) | top | rim(height: F64)

// `perch` is the height at which things stand on it.
pub data Shape { width: F64, height: F64, perch: F64, hold: Hold }

fn Shape.new(width: F64, height: F64, perch: F64, hold: Hold) -> Shape {
  Shape { width, height, perch, hold }
}

table measure(noun: Noun, is_giant: Bool, is_glowing: Bool, is_flying: Bool) -> Shape {
  :house  | true  | _     | _     => Shape(104, 70, 70, :cutaway(56, 32, 3))
  :house  | _     | _     | _     => Shape(68, 66, 58, :cutaway(46, 30, 3))
  :tower  | true  | false | false => Shape(102, 76, 76, :cutaway(44, 32, 3))
  :tower  | true  | _     | _     => Shape(102, 90, 88, :cutaway(44, 32, 3))
  :tower  | _     | false | false => Shape(42, 76, 76, :cutaway(28, 32, 22))
  :tower  | _     | _     | _     => Shape(56, 90, 88, :cutaway(28, 32, 22))
  :mill   | _     | _     | _     => Shape(70, 88, 68, :cutaway(30, 28, 3))
  :bridge | _     | _     | _     => Shape(88, 42, 40, :top)
  :boat   | _     | _     | true  => Shape(84, 76, 17, :rim(19))
  :boat   | true  | _     | _     => Shape(76, 72, 17, :rim(19))
  :boat   | _     | _     | _     => Shape(74, 60, 17, :rim(19))
  :tree   | _     | _     | _     => Shape(68, 74, 71, :top)
  :hill   | false | false | _     => Shape(100, 40, 38, :cutaway(44, 28, 3))
  :hill   | _     | true  | _     => Shape(100, 78, 62, :cutaway(40, 28, 3))
  :hill   | _     | _     | _     => Shape(104, 68, 68, :cutaway(40, 28, 3))
  :pond   | _     | _     | _     => Shape(92, 37, 11, :rim(12))
  :duck   | _     | _     | _     => Shape(54, 45, 42, :cutaway(26, 16, 7))
  :cat    | true  | _     | _     => Shape(52, 52, 44, :cutaway(22, 17, 2))
  :cat    | _     | _     | _     => Shape(52, 50, 44, :cutaway(22, 17, 2))
  :dog    | _     | _     | _     => Shape(59, 45, 26, :cutaway(26, 15, 10))
  :whale  | _     | _     | _     => Shape(90, 52, 37, :cutaway(36, 26, 4))
  :teapot | _     | _     | _     => Shape(78, 55, 52, :cutaway(42, 30, 6))
  :cloud  | _     | _     | _     => Shape(80, 40, 35, :top)
  :moon   | _     | _     | _     => Shape(54, 52, 51, :cutaway(34, 32, 10))
}

pub fn shape_of(thing: Thing) -> Shape {
  measure(thing.noun, thing.is_giant(), thing.has(:glowing), thing.has(:flying))
}

// A level line that things come out through. `x` is its middle.
pub data Mouth { x: F64, height: F64, width: F64 }

fn Mouth.new(x: F64, height: F64, width: F64) -> Mouth { Mouth { x, height, width } }

table measure_neck(noun: Noun, is_giant: Bool, is_glowing: Bool) -> Mouth {
  :house  | true  | _     => Mouth(0, 62, 44)
  :house  | _     | _     => Mouth(0, 52, 48)
  :tower  | _     | _     => Mouth(0, 62, 36)
  :mill   | _     | _     => Mouth(0, 58, 29)
  :bridge | _     | _     => Mouth(0, 40, 56)
  :boat   | _     | _     => Mouth(0, 19, 70)
  :tree   | _     | _     => Mouth(0, 71, 40)
  :hill   | false | false => Mouth(0, 33, 40)
  :hill   | _     | _     => Mouth(0, 58, 27)
  :pond   | _     | _     => Mouth(0, 12, 88)
  :duck   | _     | _     => Mouth(8, 40, 17)
  :cat    | _     | _     => Mouth(2, 39, 24)
  :dog    | _     | _     => Mouth(11, 41, 15)
  :whale  | _     | _     => Mouth(14, 33, 42)
  :teapot | _     | _     => Mouth(0, 39, 38)
  :cloud  | _     | _     => Mouth(0, 35, 46)
  :moon   | _     | _     => Mouth(0, 45, 35)
}

// It crosses a figure near the top, from one side of its outline to the other.
pub fn neck_of(thing: Thing) -> Mouth {
  measure_neck(thing.noun, thing.is_giant(), thing.has(:glowing))
}

// The torn edge of a neck that has flared out to at least this width.
pub fn Mouth.burst_to(self, width: F64) -> Mouth {
  flare = max(width - @width, 8.0)
  Mouth(@x, @height + 9.0 + flare * 0.15, @width + flare)
}

table usual_scale(stature: Stature) -> F64 {
  2    => 2.2
  1    => 1.75
  -1   => 0.62
  -2   => 0.4
  else => 1.05
}

// A giant pet grows more than the rest, so that it towers over an ordinary house.
pub fn scale_of(thing: Thing) -> F64 {
  usual_scale(thing.stature()) + if is_pet(thing) and thing.is_giant() { 0.75 } else { 0.0 }
}

pub fn is_pet(thing: Thing) -> Bool { thing.noun is :duck | :cat | :dog }
pub fn is_animal(thing: Thing) -> Bool { is_pet(thing) or thing.noun == :whale }

// Where things stand on it. A dog carries them on its head, since on its back they'd hide its face.
pub fn seat_of(thing: Thing) -> (F64, F64) {
  if thing.noun == :dog { (8.0, 43.0) } else { (0.0, shape_of(thing).perch) }
}

// What hangs below a body's foot: a flame, lightning, a bonsai's pot or a pond's near shore.
pub fn depth_of(thing: Thing) -> F64 {
  match thing.noun {
    :tower if thing.has(:flying) => 24.0
    :cloud if thing.has(:glowing) => 24.0
    :tree if thing.is_tiny() => 2.0
    :pond => 1.0
    else => 0.0
  }
}

pub fn floats(thing: Thing) -> Bool { thing.has(:flying) or thing.noun is :cloud | :moon }

// A rocket and an airship have their own ways to fly.
pub fn has_wings(thing: Thing) -> Bool { thing.has(:flying) and thing.noun is not :tower | :boat }

pub const sign_radius = 15.0

// The middle of a sign that says who a thing is for, with y up from its foot.
pub data SignPlace { x: F64, y: F64, scale: F64 }

pub fn sign_place(thing: Thing, index: Int) -> SignPlace {
  SignPlace {
    x: F64(index).sqrt() * 21.0,
    y: if is_pet(thing) { 12.0 } else { max(shape_of(thing).height * 0.74, 34.0) },
    scale: if is_pet(thing) or index > 0 { 0.7 } else { 1.0 },
  }
}

// The room beneath a bridge's arch or a tree's leaves.
pub data Opening { span: F64 = 48.0, rise: F64 = 24.0 }
