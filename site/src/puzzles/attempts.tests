import ../language/words { Mark, spell }
import ../town/board { runs_of }

fn written(puzzle: Puzzle, at: Int, text: Str) -> Attempt {
  var attempt = Attempt(puzzle)
  attempt.pick(street.cell(at))
  attempt.lay(spell(text))
  attempt
}

fn held(attempt: Attempt, at: Int) -> Carried {
  Carried { tile: attempt.run.tiles[at - attempt.run.start], from: street.cell(at) }
}

test "a mark on an empty space joins the nearer end, and the words stay put if there's room" {
  expect Attempt(:party).run == Run { start: 4, tiles: spell("cat dog in boat whale") }
  expect written(:party, 14, "!").run == Run { start: 4, tiles: spell("cat dog in boat whale !") }
  expect written(:party, 0, "? ,").run == Run { start: 2, tiles: spell("?, cat dog in boat whale") }
}

test "a word is refused, even where the order would stay, and before the marks are counted" {
  expect written(:party, 5, each(", red", ", , , red")) fails Refusal.only_marks
  var attempt = Attempt(:party)
  whale = held(attempt, 8)
  for at in [4, 9, 14] {
    expect attempt.dropping(whale, street.cell(at)) fails Refusal.only_marks
  }

  expect attempt.put_back(whale) fails Refusal.only_marks
  attempt.pick(street.cell(5))
  expect attempt.remove() fails Refusal.only_marks
}

test "with no marks to spare, a laid one can still be moved" {
  expect written(:party, 5, ", , ,") fails Refusal.none_to_spare
  attempt = written(:mansion, 6, ",")
  expect attempt.dropping(
    Carried { tile: :mark(:stop) },
    street.cell(8),
  ) fails Refusal.none_to_spare
  expect attempt.dropping(held(attempt, 6), street.cell(7)).run.tiles == spell("giant duck , house")
}

test "a mark that another tab has moved can't be dropped or put back" {
  comma = held(written(:party, 5, ","), 5)
  var attempt = written(:party, 7, ",")
  expect attempt.dropping(comma, street.cell(9)) == attempt
  attempt.put_back(comma)
  expect attempt == written(:party, 7, ",")
}

test "a saved run is taken up only if moves could have led to it" {
  good = Run { start: 11, tiles: spell("giant , duck house") }
  expect Attempt(:mansion, saved: good).run == good
  for bad in [
    Run { ..good, start: 12 },
    Run { ..good, start: -1 },
    Run { start: 0, tiles: spell("giant , duck , house") },
    Run { start: 0, tiles: spell("duck giant house") },
  ] {
    expect Attempt(:mansion, saved: bad) == Attempt(:mansion)
  }
}

type Place = Int where 0 <= it < 15

type Move =
  | lay(Place, Mark)
  | lay_two(Place, Mark, Tile)
  | remove
  | step(is_across: Bool, is_forward: Bool)
  | drag(Place, Place)
  | put_back(Place)

// It's a mark if there is one, since a word would only be refused.
fn something_held(attempt: Attempt, choice: Int) -> Carried {
  all = List.filled_by(attempt.run.tiles.size, offset => held(attempt, attempt.run.start + offset))
  marks = all.filter(it => it.tile is :mark(_))
  if marks.is_empty() { all[choice % all.size] } else { marks[choice % marks.size] }
}

fn play_both(edit attempt: Attempt, edit town: Editor, move: Move) {
  match move {
    :lay(at, mark) => {
      attempt = attempt.dropping(Carried { tile: :mark(mark) }, street.cell(at))
      town = town.dropping(Carried { tile: :mark(mark) }, street.cell(at))
    }
    :lay_two(at, mark, tile) => {
      attempt.pick(street.cell(at))
      attempt.lay([:mark(mark), tile])
      town.cursor = Spot { street, at }
      town.lay([:mark(mark), tile])
    }
    :remove => {
      attempt.remove()
      town.remove()
    }
    :step(is_across, is_forward) => {
      way = if is_forward { 1 } else { -1 }
      if is_across {
        attempt.step(way, 0)
        town.step(way, 0)
      } else {
        attempt.step(0, way)
      }
    }
    :drag(choice, at) => {
      tile = something_held(attempt, choice)
      attempt = attempt.dropping(tile, street.cell(at))
      town = town.dropping(tile, street.cell(at))
    }
    :put_back(choice) => {
      tile = something_held(attempt, choice)
      attempt.put_back(tile)
      town.put_back(tile)
    }
  }
}

test "a move that's allowed does what it would in town, but for any gap" (
  puzzle: Puzzle,
  moves: List<Move>,
) {
  var attempt = Attempt(puzzle)
  for move in moves {
    before = copy attempt.run
    var town = attempt.editor()
    play_both(edit attempt, edit town, move) catch Refusal(_) {
      expect attempt.run == before
      continue
    }

    runs = runs_of(town.board.line(street))
    expect runs_of(attempt.editor().board.line(street)) == [attempt.run]
    expect attempt.run.tiles == runs.flat_map(run => run.tiles)
    if runs.size == 1 { expect attempt.editor() == town }
    expect Attempt(puzzle, saved: attempt.run).run == attempt.run
  }
}
