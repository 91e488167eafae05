// Reads every street of a town.
import ../language/grammar { Phrase, parse }
import ../language/meaning { Entity, meaning_of }
import ../language/words { Tile }
import ./board { Board, Run, is_run, runs_of }
import ./streets { Cell, Spot, Street }

// A run of tiles, where it lies, and what it says.
pub type Reading {
  pub readonly street: Street,
  pub readonly start: Int,
  pub readonly tiles: List<Tile>,
  pub readonly phrases: List<Phrase>,
  pub readonly meaning: List<Entity>,
}
  // What a run says depends on its tiles alone, and not on where or when they were laid.
  claim @phrases == parse(@tiles) and @meaning == meaning_of(@phrases)

fn Reading.new(street: Street, start: Int, take tiles: List<Tile>) -> Reading {
  phrases = parse(tiles)
  meaning = meaning_of(phrases)
  Reading { street, start, tiles, phrases, meaning }
}

// Each reading is of a run on the board, and each run on any street has a reading.
pub spec fn is_survey(readings: [Reading], board: Board) -> Bool {
  (every reading in readings {
    is_run(board.line(reading.street), reading.start, reading.tiles)
  }) and every street: Street { reads_all_of(street, readings, board) }
}

spec fn reads_all_of(street: Street, readings: [Reading], board: Board) -> Bool {
  every run: Run {
    if is_run(board.line(street), run.start, run.tiles) {
      any reading in readings {
        reading.street == street and reading.start == run.start and reading.tiles == run.tiles
      }
    }
  }
}

pub fn survey_all_streets(board: Board) -> List<Reading> {
  claim is_survey(result, board)

  var readings = List<Reading>()
  for index, street in Street.all {
    invariant every done: Street {
      if Int(done) < index { reads_all_of(done, readings, board) }
    }

    readings.append(read_street(board, street))
  }

  readings
}

// For a map that has only some of the streets. The others would read the tiles where they cross.
pub fn survey_some_streets(board: Board, streets: [Street]) -> List<Reading> {
  claim every reading in result {
    streets.has(reading.street) and is_run(board.line(reading.street), reading.start, reading.tiles)
  }

  claim every street in streets { reads_all_of(street, result, board) }

  survey_all_streets(board).filter(reading => streets.has(reading.street))
}

fn read_street(board: Board, street: Street) -> List<Reading> {
  claim every reading in result {
    reading.street == street and is_run(board.line(street), reading.start, reading.tiles)
  }

  claim reads_all_of(street, result, board)

  runs_of(board.line(street)).map(run => Reading(street, run.start, run.tiles))
}

pub fn Reading.spot(self, offset: Int) -> Spot { Spot { street: @street, at: @start + offset } }

pub fn Reading.covers(self, spot: Spot) -> Bool {
  spot.street == @street and @start <= spot.at < @start + @tiles.size
}

// A word is idle if it's read, and no street that reads it has a use for it. A street that isn't on
// the map has no reading, and so no say.
pub fn is_idle(readings: [Reading], cell: Cell) -> Bool {
  var is_read = false
  for spot in cell.spots() {
    reading = readings.first_where(it => it.covers(spot)) else continue
    is_used = not reading.phrases.any(phrase => phrase.is_idle(spot.at - reading.start))
    if is_used { return false }
    is_read = true
  }

  is_read
}
