import ../language/words { spell }
import ./attempts { street }

test "a puzzle is counted once, stays solved without its marks, and reads back" {
  var progress = Progress(), attempt = Attempt(:mansion)
  progress.record(attempt)
  expect progress.count_solved() == 0

  for _ in 0..2 {
    attempt.pick(street.cell(7))
    attempt.lay(spell(","))
    progress.record(attempt)
    progress = json.decode<Progress>(json.encode(progress))
    expect progress.attempt_at(:mansion).run.tiles == spell("giant duck , house")
    attempt.remove()
    progress.record(attempt)
  }

  expect progress.solved == [:mansion] and progress.attempt_at(:mansion) == Attempt(:mansion)
}
