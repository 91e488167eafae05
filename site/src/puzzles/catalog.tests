import ../language/words { Mark }
import ./cards { Stance }

fn wordings(puzzle: Puzzle, stance: Stance) -> List<List<Tile>> {
  puzzle.card().lines.filter(line => line.stance == stance).map(line => line.wording)
}

test "the first four puzzles are the ones that were asked for" {
  (number, words, allowance, wanted, unwanted) = each(
    (1, "giant duck house", 1, "giant duck beside house", "duck house"),
    (2, "cat on dog house on hill", 1, "cat on dog; house on hill", "cat beside house"),
    (
      3,
      "duck in pond blue red boat under bridge",
      1,
      "red boat under bridge; duck beside boat",
      "bridge over duck",
    ),
    (4, "cat dog in boat whale", 2, "cat beside dog; dog in boat !", "whale !"),
  )
  puzzle = Puzzle.all[number - 1]
  expect puzzle.words() == spell(words) and puzzle.allowance() == allowance
  expect wordings(puzzle, :want) == wanted.split(';').list().map(text => spell(text))
  expect wordings(puzzle, :objection) == [spell(unwanted)]
}

fn ticks_of(puzzle: Puzzle, text: Str) -> Text {
  puzzle.card().ticks(spell(text)).map(is_met => if is_met { "yes" } else { "no" }).join(" ")
}

test "each line is judged by itself, and an objection is met when it's false" {
  expect ticks_of(:mansion, "giant duck house") == "no no"
  expect ticks_of(:mansion, "giant duck . house") == "no yes"
  expect ticks_of(:mansion, "giant duck , house") == "yes yes"
  expect ticks_of(:neighbors, "cat on dog house on hill") == "no yes yes"
  expect ticks_of(:neighbors, "cat on dog , house on hill") == "yes yes no"
  expect ticks_of(:paint, "duck in pond blue red boat under bridge") == "no yes no"
  expect ticks_of(:paint, "duck in pond , blue red boat under bridge") == "no yes yes"
  expect ticks_of(:party, "cat dog in boat whale") == "no no yes"
  expect ticks_of(:party, "cat , dog in boat whale !") == "yes no no"
}

// Every run that adds just this many marks to these words, even at an end or side by side.
fn placings(words: [Tile], marks: Int) -> List<List<Tile>> {
  if marks == 0 { return [words] }
  var runs = List<List<Tile>>()
  for rest in placings(words, marks - 1) {
    for mark in Mark.all { runs.push([Tile.mark(mark)] + rest) }
  }

  if not words.is_empty() {
    runs += placings(words[1..], marks).map(rest => words[..1] + rest)
  }

  runs
}

// Two marks take two of five places, and each is one of four.
expect Set.of(placings(spell("giant duck house"), 2)).size == 10 * 4 * 4

fn answers(puzzle: Puzzle, marks: Int) -> List<List<Tile>> {
  card = puzzle.card()
  placings(puzzle.words(), marks).filter(tiles => card.is_met(tiles))
}

test "every puzzle is solved by its hint's answer, and by no placing of fewer marks" {
  set_time_limit(120s)
  puzzle = each(Puzzle.all)
  expect puzzle.card().is_met(puzzle.card().answer)
  for marks in 0..puzzle.allowance() { expect answers(puzzle, marks) == [] }
}

test "the second puzzle has three answers, and the fourth has one" {
  expect answers(:neighbors, 1) == [".", "!", "?"].map(it => spell("cat on dog {it} house on hill"))
  expect answers(:party, 2) == [spell("cat , dog in boat ! whale")]
}

test "at least twelve puzzles need a comma, and each other mark is needed somewhere" {
  set_time_limit(120s)
  all_answers = Puzzle.all.map(puzzle => answers(puzzle, puzzle.allowance()))
  for mark in Mark.all {
    needing = all_answers.count(ways => ways.all(tiles => tiles.has(:mark(mark))))
    expect needing >= if mark == :comma { 12 } else { 1 }
  }
}

test "twenty puzzles have their own words and jokes, and grow to twelve words and three marks" {
  expect Set.of(Puzzle.all.map(puzzle => puzzle.words())).size == 20
  expect Set.of(Puzzle.all.map(puzzle => puzzle.card().remark)).size == 20
  sizes = Puzzle.all[4..].map(puzzle => (puzzle.words().size, puzzle.allowance()))
  expect sizes.size == 16 and sizes == sizes.sorted() and sizes.last() == (12, 3)
  expect Puzzle.all.all(puzzle => 1 <= puzzle.allowance() <= 3)
}
