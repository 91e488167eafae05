import ./words { spell }

fn shown(text: Str) -> Text { bracketed(spell(text)) }

expect shown("giant duck house") == "[giant [duck house]]"
expect shown("giant duck, house") == "[giant duck] , [house]"
expect shown("giant, duck house") == "(giant) , [duck house]"
expect shown("cat duck house") == "[[cat duck] house]"
expect shown("cat on red boat under bridge") == "[[cat on [red boat]] under bridge]"
expect shown("bridge over red cat and dog") == "[bridge over [red [cat and dog]]]"
expect shown("red cat and tiny dog on hill") == "[[[red cat] and [tiny dog]] on hill]"
expect shown("on cat under") == "(on) [cat] (under)"

test "brackets nest, and never hold a mark" (tiles: List<Tile>) {
  spans = parse(tiles).flat_map(spans_of)
  for span in spans {
    expect tiles[span.first..=span.last].all(tile => tile is not :mark(_))
    expect not spans.any(other => span.first < other.first <= span.last < other.last)
  }
}
