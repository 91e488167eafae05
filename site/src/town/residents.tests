import random
import ../language/meaning { holds }
import ../language/wonders { Wonder, wonders_of }
import ../language/words { Link, Noun, all_tiles }
import ./homes { find_home }
import ./samples { board_of }
import ./survey { survey_all_streets }

fn is_housed_by(resident: Resident, text: Str) -> Bool {
  find_home(resident.meaning(), survey_all_streets(board_of([(:quay, 0, text)])), none) is not none
}

test "a cat and a dog are in the same boat, however they sit in it" {
  expect is_housed_by(
    :noah,
    each("cat on dog in boat", "dog under cat in boat", "cat in dog in boat"),
  )
  expect not is_housed_by(:noah, each("cat in boat, dog in boat", "cat, dog in boat"))
}

fn is_a(entity: Entity, noun: Noun) -> Bool { entity.thing.noun == noun }
fn is_wonder(entity: Entity, wonder: Wonder) -> Bool { wonders_of(entity.thing).has(wonder) }

// What each card asks of up to three things. It's written from the English, and not the wording.
fn fits_card(resident: Resident, a: Entity, b: Entity, c: Entity) -> Bool {
  (paint, owner, mood) = (a.thing.paint(), a.thing.purposes.last(), a.thing.mood)
  match resident {
    :mallard => is_wonder(a, :mansion) and owner == :duck
    :otto => is_a(a, :duck) and a.thing.is_giant() and holds(a, :beside, b) and is_a(b, :house)
    :rosa => is_a(a, :boat) and paint == :red and holds(a, :under, b) and is_a(b, :bridge)
    :flo => is_wonder(a, :kitten) and holds(a, :inside, b) and is_a(b, :tree)
    :ampersand => is_wonder(a, :castle) and holds(a, :upon, b) and is_a(b, :hill)
    :violet => is_a(a, :mill) and paint == :purple
    :noah => is_a(a, :cat)
      and is_a(b, :dog)
      and is_a(c, :boat)
      and holds(a, :inside, c)
      and holds(b, :inside, c)
    :earl => is_a(a, :whale) and holds(a, :inside, b) and is_a(b, :teapot)
    :wick => is_wonder(a, :lighthouse) and holds(a, :beside, b) and is_wonder(b, :ship)
    :clementine => is_a(a, :house) and paint == :orange and owner == :dog
    :dash => is_a(a, :duck) and mood == :festive and holds(a, :upon, b) and is_wonder(b, :ice_rink)
    :fern => is_wonder(a, :greenhouse) and holds(a, :upon, b) and is_a(b, :cloud)
    :ash => is_wonder(a, :airship) and holds(a, :over, b) and is_wonder(b, :volcano)
    :maybe => is_a(a, :tower) and a.thing.has(:wonky) and mood == :ghostly
    :dorothy => is_wonder(a, :lion) and holds(a, :under, b) and is_wonder(b, :rainbow)
    :asterisk => is_wonder(a, :rocket) and holds(a, :upon, b) and is_a(b, :moon)
  }
}

test "when a wording is changed a little, its resident stays just if their card is still true" (
  seed: u32,
) {
  var rng = random.new(seed)
  for resident in Resident.all {
    var tiles = resident.tiles()
    likely = tiles + Link.all.map(link => Tile.link(link))
    for _ in 0..4 {
      at = rng.below(tiles.size)
      match rng.below(3) {
        0 => tiles[at] = likely[rng.below(likely.size)]
        1 => tiles.insert(at, all_tiles[rng.below(all_tiles.size)])
        else => tiles.swap(at, rng.below(tiles.size))
      }

      built = meaning_of(parse(tiles))
      text = tiles.map(tile => tile.face()).join(" ")
      expect is_housed_by(resident, text)
        == built.any(a => built.any(b => built.any(c => fits_card(resident, a, b, c))))
    }
  }
}
