import random
import ../language/grammar { parse }
import ../language/meaning { meaning_of }
import ../language/words { Link, Noun, Tile, spell }

fn figure_in(text: Str, noun: Noun) -> Piece {
  pieces = compose(meaning_of(parse(spell(text)))).pieces
  pieces.first_where(piece => piece.part is :figure(thing, _) and thing.noun == noun)
    else panic("it isn't drawn")
}

test "what's on or over a thing is drawn above it" {
  text = each("cat on house", "cat over house", "house under cat", "flying cat over house")
  expect figure_in(text, :cat).y > 55.0 and figure_in(text, :house).y == 0.0
}

test "a bridge stretches to clear a boat" {
  :figure(_, arch) = figure_in("boat under bridge", :bridge).part else panic("it's a figure")
  expect arch.span > 74.0 and arch.rise > 60.0
}

test "things stand in the order they're named" {
  text = each("cat and dog on hill", "cat beside dog")
  expect figure_in(text, :cat).x < -25.0 and figure_in(text, :dog).x > 25.0
}

test "a cat fits in a cottage, but a giant duck bursts out" {
  expect figure_in("cat in house", :cat).y < 10.0
  expect figure_in("giant duck in house", :duck).scale == 2.5
}

test "a kitten peeps out of a row of trees, and a duckling over the side of a crowded boat" {
  expect figure_in("tiny cat in tree and tree and tree", :cat).y > 60.0
  crowded = "giant tower and tiny duck in boat"
  expect figure_in(crowded, :duck).y + 14.0 > 17.0 * figure_in(crowded, :boat).scale
}

test "every thing is drawn once, within its picture" (tiles: List<Tile>) {
  meaning = meaning_of(parse(tiles.filter(tile => tile is not :mark(_))))
  picture = compose(meaning)
  for entity in meaning {
    expect picture.pieces.count(piece => piece.part is :figure(thing, _) and thing == entity.thing)
      == meaning.count(other => other.thing == entity.thing)
  }

  for piece in picture.pieces {
    expect piece.scale > 0.0
      and piece.x.abs() < picture.width / 2.0
      and -0.01 < piece.y < picture.height
  }
}

// A figure is taken to be solid across its width, as far up as things stand on it.
fn covers(piece: Piece, x: F64, y: F64) -> Bool {
  shape = match piece.part {
    :figure(thing, _) | :rim(thing) => shape_of(thing)
    else => return false
  }

  (x - piece.x).abs() < shape.width * piece.scale / 2.0
    and 0.0 < y - piece.y < shape.perch * piece.scale
}

// How much of a figure has nothing drawn in front of it.
fn percent_in_sight(picture: Picture, index: Int, thing: Thing) -> Int {
  (piece, shape) = (picture.pieces[index], shape_of(thing))
  in_front = picture.pieces[index + 1..].filter(other => other.part != :rim(thing))
  var percent = 0
  for point in 0..100 {
    x = piece.x + (F64(point % 10) - 4.5) / 10.0 * shape.width * piece.scale
    y = piece.y + (F64(point / 10) + 0.5) / 10.0 * shape.perch * piece.scale
    if not in_front.any(other => covers(other, x, y)) { percent += 1 }
  }

  percent
}

const sizes: List<Text> = ["", "", "tiny", "tiny tiny", "giant", "giant giant", "flying"]

test "at least a third of every thing is in sight, whatever it's in, on or under" (seed: u32) {
  var rng = random.new(seed), text = ""
  for _ in 0..5 {
    text += " {sizes[rng.below(sizes.size)]} {Noun.all[rng.below(Noun.all.size)].name} "
    picture = compose(meaning_of(parse(spell(text))))
    for index, piece in picture.pieces {
      if piece.part is :figure(thing, _) { expect percent_in_sight(picture, index, thing) > 33 }
    }

    text += Link.all[rng.below(Link.all.size)].word
  }
}
