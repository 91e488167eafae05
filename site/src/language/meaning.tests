import ./grammar { parse }
import ./words { Tile, spell }

fn tiles_grant(street: [Tile], wish: [Tile]) -> Bool {
  built = meaning_of(parse(street))
  for lead in 0..built.size {
    if comes_true(meaning_of(parse(wish)), built, lead) { return true }
  }

  false
}

fn grants(street: Str, wish: Str) -> Bool { tiles_grant(spell(street), spell(wish)) }

test "many wordings put a red boat under a bridge" {
  street = each(
    "red boat under bridge",
    "bridge over red boat",
    "bridge on red boat",
    "tiny red duck boat under snowy bridge!",
    "red cat and boat under bridge",
    "bridge over boat and red boat",
    "red boat in pond under bridge",
    "red boat, red boat under bridge",
  )
  expect grants(street, "red boat under bridge")
}

test "the right words with the wrong meaning don't put a red boat under a bridge" {
  street = each(
    "red, boat under bridge",
    "red boat, under bridge",
    "boat under red bridge",
    "red bridge under boat",
    "bridge under red boat",
    "red boat on bridge",
    "red boat house under bridge",
    "red blue boat under bridge",
    "red boat, boat under bridge",
    "",
  )
  expect not grants(street, "red boat under bridge")
}

test "a comma makes neighbors, and the other marks don't" {
  expect grants("giant duck, house", "giant duck beside house")
  expect grants("house and giant duck", "giant duck beside house")
  street =
    each("giant duck. house", "giant duck! house", "giant duck, tree, house", "giant duck house")
  expect not grants(street, "giant duck beside house")
}

test "one thing can't play two parts" {
  expect not grants("cat in boat", "cat and cat in boat")
  expect grants("cat beside cat in boat", "cat and cat in boat")
}

test "'on' is a kind of 'over', but 'over' and 'in' aren't 'on'" {
  expect grants("cat on hill", "cat over hill")
  expect not grants(each("cat over hill", "cat in hill", "hill under cat"), "cat on hill")
}

test "a wish's own words grant it, whatever lies beyond a comma" (
  wish: List<Tile>,
  left: List<Tile>,
  right: List<Tile>,
) {
  if not wish.any(tile => tile is :noun(_)) { return }
  comma = [Tile.mark(:comma)]
  street = left + comma + wish + comma + right
  expect comes_true(
    meaning_of(parse(wish)),
    meaning_of(parse(street)),
    meaning_of(parse(left)).size,
  )
}

// Every word that would make "cat … dog" true of this street.
fn cat_to_dog(street: Str) -> Text {
  words: List<Text> = ["on", "in", "under", "over", "beside"]
  words.filter(word => grants(street, "cat {word} dog")).join(" ")
}

test cat_to_dog {
  "cat on dog"               => "on over"
  "dog on cat"               => "under"
  "dog in cat"               => ""
  "cat red dog"              => "beside"
  "cat in boat under dog"    => "under"
  "cat in boat and dog"      => "in"
  "cat in boat red dog"      => "beside"
  "boat under cat and dog"   => "beside"
  "cat under over dog"       => "over"
  "cat on hill, boat in dog" => "beside"
  "cat on, dog"              => "beside"
  "cat, , dog"               => ""
  "cat? dog"                 => ""
}

test "a wish stays granted when its things gain a quality, and something is built over them" (
  wish: List<Tile>,
) {
  starts = parse(wish).flat_map(phrase => {
    phrase.terms.filter(term => not term.shares_adjectives()).map(term => phrase.start + term.start)
  })

  if starts.is_empty() { return }

  var street = wish
  for start in reverse starts { street.insert(start, :adjective(:snowy)) }
  expect tiles_grant(street + spell("under moon!"), wish)
}

test "a wish goes by the color that “matching” leaves" {
  expect grants("red house beside matching boat under bridge", "red boat under bridge")
  expect grants("green tree beside matching house on matching cloud", "green house on cloud")
  expect grants(
    each("giant red blue dog on matching mill", "blue pond beside red matching mill"),
    "red blue mill",
  )
  street = each(
    "blue house beside matching boat under bridge",
    "blue pond beside matching red boat under bridge",
    "red house, matching boat under bridge",
  )
  expect not grants(street, "red boat under bridge")
}
