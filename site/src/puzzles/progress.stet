// What's kept of the puzzles from one visit to the next.
import json { Json }
import ../town/board { Run }
import ./attempts { Attempt }
import ./catalog { Puzzle }

pub type Progress { runs: Map<Puzzle, Run>, solved: List<Puzzle> }

pub Progress is Json

pub fn Progress.new() -> Progress { Progress { runs: Map(), solved: [] } }

pub fn Progress.is_solved(self, puzzle: Puzzle) -> Bool { @solved.has(puzzle) }
pub fn Progress.count_solved(self) -> Int { Puzzle.all.count(puzzle => @is_solved(puzzle)) }

pub fn Progress.attempt_at(self, puzzle: Puzzle) -> Attempt {
  Attempt(puzzle, saved: copy @runs.get(puzzle))
}

pub fn Progress.record(edit self, attempt: Attempt) {
  // Every placing that meets the card counts, nothing else does, and what's solved stays solved.
  claim every puzzle: Puzzle {
    @is_solved(puzzle)
      == ((old self).is_solved(puzzle) or (puzzle == attempt.puzzle and attempt.is_answer()))
  }

  claim every puzzle: Puzzle {
    @runs.get(puzzle)
      == if puzzle == attempt.puzzle { some(attempt.run) } else { (old @runs).get(puzzle) }
  }

  @runs[attempt.puzzle] = attempt.run
  if attempt.is_answer() and not @is_solved(attempt.puzzle) { @solved.push(attempt.puzzle) }
}
