import ./words { Adjective, spell }

fn shown(text: Str) -> Text { bracketed(spell(text)) }

expect shown("giant duck house") == "[giant [duck house]]"
expect shown("giant duck, house") == "[giant duck] , [house]"
expect shown("giant, duck house") == "(giant) , [duck house]"
expect shown("cat duck house") == "[[cat duck] house]"
expect shown("cat on red boat under bridge") == "[[cat on [red boat]] under bridge]"
expect shown("bridge over red cat and dog") == "[bridge over [red [cat and dog]]]"
expect shown("red cat and tiny dog on hill") == "[[[red cat] and [tiny dog]] on hill]"

expect shown("tiny cat in tree and whale in teapot")
  == "[[[tiny cat] in [tree and whale]] in teapot]"

expect shown("on cat under") == "(on) [cat] (under)"

expect shown("red house beside matching boat under bridge")
  == "[[[red house] beside [matching boat]] under bridge]"

expect shown("red boat under matching cat and dog") == "[[red boat] under [matching [cat and dog]]]"
expect shown("duck on matching house") == "[duck on [(matching) house]]"
expect shown("giant cat and matching dog") == "[[giant cat] and [(matching) dog]]"
expect shown("red boat, red matching house") == "[red boat] , [red (matching) house]"

test "brackets nest, and never hold a mark" (tiles: List<Tile>) {
  spans = parse(tiles).flat_map(spans_of)
  for span in spans {
    expect tiles[span.first..=span.last].all(tile => tile is not :mark(_))
    expect not spans.any(other => span.first < other.first <= span.last < other.last)
  }
}

test "an adjective's closest brackets hold just the things that it describes" (
  left: List<Tile>,
  right: List<Tile>,
) {
  // "matching" carries a color out of its brackets, but nothing else.
  (word, banned) = each<(Adjective, Tile?)>((:red, :matching), (:snowy, none))
  laid = Tile.adjective(word)
  before = left.filter(tile => tile != laid)
  phrases = parse(before + [laid] + right.filter(tile => tile != laid and tile != banned))
  if phrases.any(phrase => phrase.is_idle(before.size)) { return }

  around = phrases.flat_map(spans_of).filter(span => span.first <= before.size <= span.last)
  closest = around.min_by(span => span.last - span.first) else panic("it has no brackets")
  for phrase in phrases {
    for term in phrase.terms {
      expect term.thing.has(word) == (closest.first <= phrase.start + term.head <= closest.last)
    }
  }
}
