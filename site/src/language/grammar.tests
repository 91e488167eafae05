import ./english { retell }
import ./things { Paint }
import ./words { spell }

fn things_of(tiles: [Tile]) -> List<Thing> {
  parse(tiles).flat_map(phrase => phrase.terms.map(term => term.thing))
}

fn idle_words(text: Str) -> List<Text> {
  tiles = spell(text)
  var idle = List<Text>()
  for at, tile in tiles {
    if parse(tiles).any(phrase => phrase.is_idle(at)) { idle.push(tile.face()) }
  }

  idle
}

test "a comma turns one thing into two" {
  expect things_of(spell("giant duck house"))
    == [Thing { noun: :house, purposes: [:duck], adjectives: [:giant] }]
  expect things_of(spell("giant duck, house"))
    == [Thing { noun: :duck, adjectives: [:giant] }, Thing { noun: :house }]
}

test "adjectives are shared across 'and', and across nothing else" {
  expect things_of(spell("red cat and dog and duck")).all(thing => thing.has(:red))
  text = each("red cat and tiny dog", "red cat beside dog", "red cat, dog", "red cat, and dog")
  expect things_of(spell(text)).map(thing => thing.has(:red)) == [true, false]
}

test "a mark sets the mood of its own phrase" {
  expect things_of(spell("cat, dog on boat! duck? tree. hill")).map(thing => thing.mood)
    == [:plain, :festive, :festive, :ghostly, :plain, :plain]
}

test "words that fit nowhere are idle" {
  expect idle_words("red boat under bridge").is_empty()
  expect idle_words("red, boat blue") == ["red", "blue"]
  expect idle_words("on cat tiny in boat under") == ["on", "tiny", "under"]
  expect idle_words("cat and under bridge") == ["and"]
}

test "each side of a comma builds just what it would alone" (left: List<Tile>, right: List<Tile>) {
  expect things_of(left + [Tile.mark(:comma)] + right) == things_of(left) + things_of(right)
}

test "every noun is built, or says what something is for" (tiles: List<Tile>) {
  nouns = things_of(tiles).flat_map(thing => thing.purposes + [thing.noun])
  expect nouns.map(noun => Tile.noun(noun)) == tiles.filter(tile => tile is :noun(_))
}

// A "matching" that lacks only a color has to stay, since it still groups as an adjective.
test "taking out the idle words changes nothing that's built" (tiles: List<Tile>) {
  phrases = parse(tiles)
  var working = List<Tile>()
  for at, tile in tiles {
    if not phrases.any(it => it.is_idle(at) and not it.is_unmatched(at)) { working.push(tile) }
  }

  tidied = parse(working)
  expect tidied.map(phrase => phrase.terms.map(term => (term.link, term.thing)))
    == phrases.map(phrase => phrase.terms.map(term => (term.link, term.thing)))
  for at in 0..working.size {
    expect tidied.all(it => it.is_idle(at) == it.is_unmatched(at))
  }
}

// The tiles that a player would have needed for each paint, before there was "matching".
table wording(paint: Paint) -> Str {
  :red    => "red"
  :yellow => "yellow"
  :blue   => "blue"
  :orange => "red yellow"
  :green  => "green"
  :purple => "red blue"
  :brown  => "red yellow blue"
}

// Writes each "matching" out as the color that it stands for, and so never has one read. With no
// color to take, two sizes that cancel hold its place as an adjective.
fn spelled_out(tiles: [Tile]) -> List<Tile> {
  var plain = List<Tile>()
  for tile in tiles {
    if tile != :matching {
      plain.push(tile)
      continue
    }

    paints = parse(plain).last()?.terms.filter_map(term => term.thing.paint()) else []
    plain += spell(if paints.last() is some(paint) { wording(paint) } else { "giant tiny" })
  }

  plain
}

fn expect_read_as_spelled_out(tiles: [Tile]) {
  (matched, laid) = (parse(tiles), parse(spelled_out(tiles)))
  expect matched.map(retell) == laid.map(retell)
}

test "“matching” builds what its color would, if that were spelled out" (tiles: List<Tile>) {
  expect_read_as_spelled_out(tiles)
}

test "“matching” builds what its color would, in every short run of the words that bear on it" {
  set_time_limit(120s)
  words = spell("matching red blue giant cat and on ,")
  for number in 0..words.size.pow(5) {
    middle = List.filled_by(5, place => words[number / words.size.pow(place) % words.size])
    expect_read_as_spelled_out(middle + [Tile.matching, Tile.noun(:dog)])
  }
}

test "“matching” is idle just when it has no noun, or no color since the last mark" (
  left: List<Tile>,
  right: List<Tile>,
) {
  has_color = parse(left).last()?.terms.any(term => term.thing.paint() is not none) == true
  has_noun = right.first_where(tile => tile.kind() != "adjective") is some(:noun(_))
  phrases = parse(left + [Tile.matching] + right)
  expect phrases.any(phrase => phrase.is_idle(left.size)) == not (has_noun and has_color)
  expect phrases.any(phrase => phrase.is_unmatched(left.size)) == (has_noun and not has_color)
}

// So a giant beyond the comma is still drawn the taller.
test "an idle “matching” leaves its thing with no adjectives" {
  expect things_of(spell("giant red duck, matching house"))[1] == Thing { noun: :house }
}
