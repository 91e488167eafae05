// Where a wish comes true.
import ../language/grammar { parse }
import ../language/meaning { Entity, comes_true, meaning_of }
import ./board { Board, Run, is_run }
import ./streets { Spot, Street }
import ./survey { Reading, is_survey }

// Someone with this wish lives in a run that grants it, at the noun for the first thing wished for.
// They're without a home only if no run on any street grants it.
pub spec fn is_right_home_on(board: Board, home: Spot?, wish: [Entity]) -> Bool {
  match home {
    some(spot) => any run: Run {
      built = meaning_of(parse(run.tiles))
      is_run(board.line(spot.street), run.start, run.tiles) and any lead in 0..built.size {
        comes_true(wish, built, lead) and spot.at == run.start + built[lead].at
      }
    }
    none => every street: Street {
      every run: Run {
        built = meaning_of(parse(run.tiles))
        if is_run(board.line(street), run.start, run.tiles) {
          every lead in 0..built.size { not comes_true(wish, built, lead) }
        }
      }
    }
  }
}

pub proof fn a_survey_misses_no_home(
  board: Board,
  readings: [Reading],
  home: Spot?,
  wish: [Entity],
) {
  require is_survey(readings, board) and is_right_home(home, wish, readings)
  claim is_right_home_on(board, home, wish)
}

// The same rule, over the readings that the search is given.
pub spec fn is_right_home(home: Spot?, wish: [Entity], readings: [Reading]) -> Bool {
  match home {
    some(spot) => any reading in readings {
      any lead in 0..reading.meaning.size {
        comes_true(wish, reading.meaning, lead)
          and spot.street == reading.street
          and spot.at == reading.start + reading.meaning[lead].at
      }
    }
    none => every reading in readings {
      every lead in 0..reading.meaning.size { not comes_true(wish, reading.meaning, lead) }
    }
  }
}

fn places_for(wish: [Entity], readings: [Reading]) -> List<Spot> {
  claim every spot in result { is_right_home(spot, wish, readings) }
  claim if result.is_empty() { is_right_home(none, wish, readings) }

  var places = List<Spot>()
  for reading in readings {
    for lead, entity in reading.meaning {
      if comes_true(wish, reading.meaning, lead) { places.push(reading.spot(entity.at)) }
    }
  }

  places
}

// Nobody moves further from their last home than they have to.
pub fn find_home(wish: [Entity], readings: [Reading], last: Spot?) -> Spot? {
  claim is_right_home(result, wish, readings)

  places = places_for(wish, readings)
  from = last else return places.first()
  places.min_by(spot => (spot.street != from.street, (spot.at - from.at).abs()))
}
