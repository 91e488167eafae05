// The puzzles' state, and the only ways to change it. Nothing here can reach the town's.
import storage
import extra/undo
import ./keeping
import ./news
import ./puzzles/attempts { Attempt, Refusal }
import ./puzzles/catalog { Puzzle }
import ./puzzles/progress { Progress }

live saved = storage.slot("puzzles", Progress())
pub live keeper = keeping.keeper(@saved, "This puzzle")
pub live progress = @saved.value

// It's none while the player is in town.
pub var current: Puzzle? = none

pub fn open(puzzle: Puzzle?) { @current = puzzle }

// How this tab left a puzzle.
data Sitting { attempt: Attempt, history: undo.History<Attempt> }

var sittings = Map<Puzzle, Sitting>()
live sitting = @current.map(puzzle => sitting_at(puzzle))

// If another tab has moved the marks, it starts afresh, so that Undo can't wipe out that work. The
// town drops its Undo at any outside change, but here the other puzzles keep theirs.
fn sitting_at(puzzle: Puzzle) -> Sitting {
  newest = @progress.attempt_at(puzzle)
  if @sittings.get(puzzle) is some(left) and left.attempt.run == newest.run { return left }
  Sitting { attempt: newest, history: keeping.new_history<Attempt>() }
}

pub live attempt = @sitting?.attempt
pub live can_undo = @sitting?.history.can_undo() == true
pub live can_redo = @sitting?.history.can_redo() == true

// Returns false if the move is refused. Only this puzzle counts, so another tab may play the rest.
fn save(next: Attempt) -> Bool {
  if not @keeper.allows_move(it => it.attempt_at(next.puzzle).run) { return false }

  was_solved = @progress.is_solved(next.puzzle)
  @saved.change(it => it.record(next))
  if @progress.is_solved(next.puzzle) and not was_solved {
    news.show("Solved! {next.puzzle.card().visitor} has come to see.")
  }

  true
}

fn save_and_apply(next: Sitting) -> ignorable Bool {
  if next.attempt.run != @attempt?.run and not save(next.attempt) { return false }
  @sittings[next.attempt.puzzle] = next
  true
}

// Makes a move, as one step for Undo. It returns false, and says why, if the move is refused.
pub fn change(move: fn(edit Attempt) fails Refusal) -> ignorable Bool {
  before = copy @sitting else return false
  var next = copy before
  move(edit next.attempt) catch refusal {
    news.show(refusal.message)
    return false
  }

  if next.attempt.run != before.attempt.run { next.history.record(before.attempt) }
  save_and_apply(next)
}

pub fn undo_move() {
  var next = copy @sitting else return
  if next.history.undo(edit next.attempt) { save_and_apply(next) }
}

pub fn redo_move() {
  var next = copy @sitting else return
  if next.history.redo(edit next.attempt) { save_and_apply(next) }
}
