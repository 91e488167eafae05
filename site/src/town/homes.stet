// Where a wish comes true.
import ../language/meaning { Entity, comes_true }
import ./streets { Spot }
import ./survey { Reading }

// Someone with this wish lives where it's true, and is without a home only if it's true nowhere.
pub spec fn is_right_home(home: Spot?, wish: [Entity], readings: [Reading]) -> Bool {
  match home {
    some(spot) => any reading in readings {
      any lead in 0..reading.meaning.size {
        comes_true(wish, reading.meaning, lead)
          and spot.street == reading.street
          and spot.at == reading.start + reading.meaning[lead].at
      }
    }
    none => every reading in readings {
      every lead in 0..reading.meaning.size { not comes_true(wish, reading.meaning, lead) }
    }
  }
}

fn places_for(wish: [Entity], readings: [Reading]) -> List<Spot> {
  claim every spot in result { is_right_home(spot, wish, readings) }
  claim if result.is_empty() { is_right_home(none, wish, readings) }

  var places = List<Spot>()
  for reading in readings {
    for lead, entity in reading.meaning {
      if comes_true(wish, reading.meaning, lead) { places.push(reading.spot(entity.at)) }
    }
  }

  places
}

// Nobody moves further from their last home than they have to.
pub fn find_home(wish: [Entity], readings: [Reading], last: Spot?) -> Spot? {
  claim is_right_home(result, wish, readings)

  places = places_for(wish, readings)
  from = last else return places.first()
  places.min_by(spot => (spot.street != from.street, (spot.at - from.at).abs()))
}
