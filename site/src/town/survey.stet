// Reads every street of a town.
import ../language/grammar { Phrase, parse }
import ../language/meaning { Entity, meaning_of }
import ../language/words { Tile }
import ./board { Board, runs_of }
import ./streets { Cell, Spot, Street }

// A run of tiles, where it lies, and what it says.
pub type Reading {
  pub readonly street: Street,
  pub readonly start: Int,
  pub readonly tiles: List<Tile>,
  pub readonly phrases: List<Phrase>,
  pub readonly meaning: List<Entity>,
}
  // What a run says depends on its tiles alone, and not on where or when they were laid.
  claim @phrases == parse(@tiles) and @meaning == meaning_of(@phrases)

fn Reading.new(street: Street, start: Int, take tiles: List<Tile>) -> Reading {
  phrases = parse(tiles)
  meaning = meaning_of(phrases)
  Reading { street, start, tiles, phrases, meaning }
}

pub fn survey(board: Board) -> List<Reading> {
  var readings = List<Reading>()
  for street in Street.all {
    for run in runs_of(board.line(street)) { readings.push(Reading(street, run.start, run.tiles)) }
  }

  readings
}

pub fn Reading.spot(self, offset: Int) -> Spot { Spot { street: @street, at: @start + offset } }

pub fn Reading.covers(self, spot: Spot) -> Bool {
  spot.street == @street and @start <= spot.at < @start + @tiles.size
}

// A word on a crossing is at work if either of its streets has a use for it.
pub fn is_idle(readings: [Reading], cell: Cell) -> Bool {
  cell.spots().all(spot => {
    reading = readings.first_where(it => it.covers(spot)) else return false
    reading.phrases.any(phrase => phrase.is_idle(spot.at - reading.start))
  })
}
