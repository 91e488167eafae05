import ../language/words { all_tiles }
import ./samples { board_of, solution }
import ./streets { Street }

fn homes(town: Town) -> List<Spot?> { town.stays.map(stay => stay.home) }

test "residents arrive as others settle, and move out if their wish is undone" {
  var town = Town()
  expect homes(town) == [none] and not town.has_tile(:noun(:boat))
  town = town.rebuilt(board_of([(:comma, 5, "giant duck house")]))
  expect homes(town) == [Spot { street: :comma, at: 7 }, none]
  town = town.rebuilt(board_of([(:comma, 5, "giant duck, house")]))
  expect homes(town) == [none, Spot { street: :comma, at: 6 }, none, none, none]
  expect town.has_tile(:noun(:boat))
    and town.is_new(:noun(:boat))
    and not town.is_new(:link(:beside))
}

test "a resident stays put when their wish comes true elsewhere too" {
  var town = Town().rebuilt(board_of([(:quay, 5, "giant duck house")]))
  town = town.rebuilt(board_of([
    (:high, 0, "giant duck house"),
    (:quay, 1, "giant duck house, red giant duck house"),
  ]))
  expect town.home(:mallard) == Spot { street: :quay, at: 8 }
}

test "a wish isn't pieced together across a gap, or round a corner" {
  expect homes(Town().rebuilt(board_of([(:high, 0, "giant"), (:high, 2, "duck house")]))) == [none]
  expect homes(Town().rebuilt(board_of([(:high, 3, "giant duck"), (:lane, 3, "house")]))) == [none]
}

test "every wish can be true at once, and by then every tile has come" {
  town = Town().rebuilt(board_of(solution))
  expect Resident.all.filter(resident => town.home(resident) is none).is_empty()
  expect all_tiles.all(tile => town.has_tile(tile))
}

test "every resident's own words house them, at either end of any street" {
  everyone = Town().rebuilt(board_of(solution))
  for resident in Resident.all {
    for street in Street.all {
      for start in [0, street.length - resident.tiles().size] {
        town = everyone.rebuilt(board_of([(street, start, resident.wording)]))
        expect town.home(resident) == Spot { street, at: start + resident.meaning()[0].at }
      }
    }
  }
}

test "Violet Miller brings “matching”, which is new until she settles" {
  var town = Town().rebuilt(board_of([(:comma, 0, "giant duck, giant duck house")]))
  expect not town.residents().has(:violet) and not town.has_tile(:matching)
  town = town.rebuilt(board_of([(:comma, 0, "red boat under bridge")]))
  expect town.residents().last() == :violet and town.has_tile(:matching) and town.is_new(:matching)
  town = town.rebuilt(board_of([(:comma, 0, "blue pond beside red matching mill")]))
  expect town.home(:violet) == Spot { street: :comma, at: 5 }
  expect town.has_tile(:matching) and not town.is_new(:matching)
}
