import random
import ../language/grammar { parse }
import ../language/meaning { meaning_of }
import ../language/words { Link, Noun, Tile, spell }
import ./extents { extent_of }

fn figure_in(text: Str, noun: Noun) -> Piece {
  pieces = compose(meaning_of(parse(spell(text)))).pieces
  pieces.first_where(piece => piece.part is :figure(thing, _) and thing.noun == noun)
    else panic("it isn't drawn")
}

test "what's on or over a thing is drawn above it" {
  text = each("cat on house", "cat over house", "house under cat", "flying cat over house")
  expect figure_in(text, :cat).y > 55.0 and figure_in(text, :house).y == 0.0
}

test "a bridge stretches to clear a boat" {
  :figure(_, arch) = figure_in("boat under bridge", :bridge).part else panic("it's a figure")
  expect arch.span > 74.0 and arch.rise > 60.0
}

test "things stand in the order they're named" {
  text = each("cat and dog on hill", "cat beside dog")
  expect figure_in(text, :cat).x < -25.0 and figure_in(text, :dog).x > 25.0
}

test "a cat fits in a cottage, but a giant duck bursts out" {
  expect figure_in("cat in house", :cat).y < 10.0
  expect figure_in("giant duck in house", :duck).scale == 2.5
}

test "a kitten peeps out of a row of trees, and a duckling over the side of a crowded boat" {
  expect figure_in("tiny cat in tree and tree and tree", :cat).y > 60.0
  crowded = "giant tower and tiny duck in boat"
  expect figure_in(crowded, :duck).y + 14.0 > 17.0 * figure_in(crowded, :boat).scale
}

test "every thing is drawn once, within its picture" (tiles: List<Tile>) {
  meaning = meaning_of(parse(tiles.filter(tile => tile is not :mark(_))))
  picture = compose(meaning)
  for entity in meaning {
    expect picture.pieces.count(piece => piece.part is :figure(thing, _) and thing == entity.thing)
      == meaning.count(other => other.thing == entity.thing)
  }

  for piece in picture.pieces {
    expect piece.scale > 0.0
      and piece.x.abs() < picture.width / 2.0
      and -0.01 < piece.y < picture.height
  }
}

data Solid { middle: F64, bottom: F64, width: F64, height: F64 }

// A figure is taken to be solid across its width, as far up as things stand on it. A bridge or a
// tree that shelters something is raised and widened.
fn solid_of(piece: Piece) -> Solid? {
  (shape, opening) = match piece.part {
    :figure(thing, stretched) => (shape_of(thing), stretched)
    :rim(thing) => (shape_of(thing), Opening {})
    else => return none
  }

  Solid {
    middle: piece.x,
    bottom: piece.y + (opening.rise - Opening {}.rise) * piece.scale,
    width: (shape.width + opening.span - Opening {}.span) * piece.scale,
    height: shape.perch * piece.scale,
  }
}

fn percent_in_sight(solid: Solid, in_front: [Solid]) -> Int {
  var percent = 0
  for point in 0..100 {
    x = solid.middle + (F64(point % 10) - 4.5) / 10.0 * solid.width
    y = solid.bottom + (F64(point / 10) + 0.5) / 10.0 * solid.height
    is_covered =
      in_front.any(it => (x - it.middle).abs() < it.width / 2.0 and 0.0 < y - it.bottom < it.height)
    if not is_covered { percent += 1 }
  }

  percent
}

const sizes: List<Text> = ["", "", "tiny", "tiny tiny", "giant", "giant giant", "flying"]

test "at least a third of every thing is in sight, whatever it's in, on or under" (seed: u32) {
  var rng = random.new(seed), text = ""
  for _ in 0..5 {
    text += " {sizes[rng.below(sizes.size)]} {Noun.all[rng.below(Noun.all.size)].name} "
    picture = compose(meaning_of(parse(spell(text))))
    for index, piece in picture.pieces {
      later = picture.pieces[index + 1..]

      // A boat or a pond that holds something is seen by its rim.
      if piece.part is :figure(thing, _) and later.has(Piece { ..piece, part: :rim(thing) }) {
        continue
      }

      expect percent_in_sight(solid_of(piece) else continue, later.filter_map(solid_of)) > 33
    }

    text += Link.all[rng.below(Link.all.size)].word
  }
}

// The tops of the eyes that animals.stet draws.
table eyes_of(noun: Noun) -> List<(F64, F64)> {
  :duck  => [(11, 38)]
  :cat   => [(-3, 35), (7, 35)]
  :dog   => [(14, 39)]
  :whale => [(21, 24)]
  else   => []
}

test "nothing that's on an animal covers its eyes" {
  animal = each(Noun.duck, Noun.cat, Noun.dog, Noun.whale)
  looks = ["", "tiny", "giant", "flying", "glowing", "wonky"]
  for load in Noun.all.flat_map(noun => looks.map(look => "{look} {noun.name}")) {
    for (look, company) in looks.flat_map(look => [(look, ""), (look, "and tiny duck")]) {
      pieces = compose(meaning_of(parse(spell("{load} {company} on {look} {animal.name}")))).pieces
      host = pieces[0]
      for (across, up) in eyes_of(animal) {
        x = (across + if look == "wonky" { up * 0.25 } else { 0.0 }) * host.scale
        y = host.y + up * host.scale
        for piece in pieces[1..] {
          box = extent_of(Picture { pieces: [Piece { ..piece, x: 0.0, y: 0.0 }] })
          expect not (box.left < x - piece.x < box.right and box.bottom < y - piece.y < box.top)
        }
      }
    }
  }
}

// Whether a guest's foot is in its host's room, or hidden by a part of the host that's in front.
fn is_held(guest: Piece, holder: Piece, is_in_front: Bool) -> Bool {
  (x, y) = ((guest.x - holder.x) / holder.scale, (guest.y - holder.y) / holder.scale)
  :figure(thing, _) = guest.part else panic("a guest is a figure")
  (shape, size) = (shape_of(thing), guest.scale / holder.scale)
  match holder.part {
    :cutaway(width, height) => not is_in_front
      and x.abs() + shape.width * size / 2.0 < width / 2.0
      and -0.01 < y < height - shape.height * size
    :lip(_, breach) => is_in_front
      and (x - breach.x).abs() + shape.width * size * 0.45 < breach.width / 2.0
      and y - depth_of(thing) * size < breach.height
    :rim(host) => is_in_front
      and x.abs() < shape_of(host).width * 0.45
      and shape_of(host).hold is :rim(height)
      and y < height
    :figure(host, _) =>
      is_in_front and x.abs() < shape_of(host).width / 3.0 and y < shape_of(host).perch
    else => false
  }
}

test "nothing that's in a thing hangs in the air, however many there are" (seed: u32) {
  var rng = random.new(seed), things = List<Text>()
  for _ in 0..2 + rng.below(5) {
    things.push("{sizes[rng.below(sizes.size)]} {Noun.all[rng.below(Noun.all.size)].name}")
  }

  pieces =
    compose(meaning_of(parse(spell("red {things[1..].join(" and red ")} in {things[0]}")))).pieces
  are_guests = pieces.map(piece => piece.part is :figure(thing, _) and thing.has(:red))
  for index, guest in pieces {
    if not are_guests[index] { continue }
    holders =
      List.filled_by(pieces.size, i => not are_guests[i] and is_held(guest, pieces[i], i > index))
    expect holders.has(true)
  }
}
