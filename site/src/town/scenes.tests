import random
import ../art/shapes { shape_of }
import ../language/things { Thing }
import ../language/words { Mark, Noun, Tile, spell }
import ../puzzles/attempts { Attempt }
import ../puzzles/catalog { Puzzle }
import ./board { Board }
import ./plots { Plot }
import ./samples { board_filled_with, board_of, solution }
import ./streets { Street, cells_of, paved_cells }
import ./survey { survey_all_streets, survey_some_streets }

data Bounds { left: F64, top: F64, right: F64, bottom: F64 }

fn bounds(scene: Scene) -> Bounds {
  Site { x, y, scale, .. } = scene.site
  half = scene.extent.width() * scale / 2.0
  Bounds {
    left: x - half,
    top: y - scene.extent.height() * scale + 0.01,
    right: x + half,
    bottom: y,
  }
}

fn expect_room_for_all(board: Board, streets: [Street] = Street.all) {
  var taken = cells_of(streets).map(cell => {
    (left, top) = (F64(cell.column * 72), F64(cell.row * 44))
    Bounds { left, top, right: left + 72.0, bottom: top + 44.0 }
  })

  for scene in scenes_of(survey_some_streets(board, streets), streets: streets) {
    a = bounds(scene)
    expect a.left >= 0.0 and a.right <= 1080.0 and a.top >= 0.0
    expect taken.all(
      b => a.right <= b.left or b.right <= a.left or a.bottom <= b.top or b.bottom <= a.top
    )
    taken.push(a)
  }
}

// A fence runs back from the middle of its mark, or on a street that reads down, out to its sides.
// There it's a building's foot that counts, since a tall one may rise in front of the fence.
fn expect_own_sides(board: Board, streets: [Street] = Street.all) {
  for scene in scenes_of(survey_some_streets(board, streets), streets: streets) {
    building = bounds(scene)
    for at, space in board.line(scene.street) {
      if space is not some(:mark(_)) { continue }
      mark = scene.street.cell(at)
      (x, y) = (F64(mark.column * 72 + 36), F64(mark.row * 44))
      expect match (scene.street.is_across, at < scene.first) {
        (true, true) => x < building.left
        (true, false) => building.right < x
        (false, true) => y + 31.0 < building.bottom
        (false, false) => building.bottom < y - 2.0
      }
    }
  }
}

test "with room to spare, a building is full size and right behind its words" {
  site = scenes_of(survey_all_streets(board_of([(:comma, 6, "giant duck house")])))[0].site
  expect (site.x, site.y, site.scale) == (7.5 * 72.0, 9.0 * 44.0 - 6.0, 1.0)
}

test "buildings keep to their own sides of a comma" {
  scenes = scenes_of(survey_all_streets(board_of([(:comma, 6, "giant duck, house")])))
  expect bounds(scenes[0]).right < 8.5 * 72.0 < bounds(scenes[1]).left
}

test "the solution's giant duck stays between its fences, though there's more room beyond" {
  expect_own_sides(board_of(solution))
}

test "one word between two marks is built between them, even on a crossing" {
  for street in Street.all {
    for at in 0..street.length - 2 {
      board = board_of([(street, at, ", whale.")])
      expect_own_sides(board)
      expect_room_for_all(board)
    }
  }
}

// These make many short phrases, which leave each other the least land.
const crowding: List<Tile?> = [
  :noun(:whale), :noun(:duck), :adjective(:giant), :mark(:comma), :mark(:exclamation), none,
]

test "in a town full of fences, every building finds room on its own side" (seed: u32) {
  set_time_limit(120s)
  var rng = random.new(seed)
  board =
    board_filled_with(List.filled_by(paved_cells.size, _ => crowding[rng.below(crowding.size)]))
  expect_own_sides(board)
  expect_room_for_all(board)
}

test "the most crowded town has room for everything" {
  parity = each(0, 1)
  var board = Board()
  for cell in paved_cells {
    tile: Tile = if (cell.column + cell.row) % 2 == parity { :noun(:whale) } else { :mark(:comma) }
    _ = board.lay(cell.spots()[0], [tile])
  }

  expect_room_for_all(board)
  expect_own_sides(board)
}

test "in a full town, no building covers a street or another building" (tiles: List<Tile>) {
  set_time_limit(120s)
  if tiles.is_empty() { return }
  var board = Board()
  for index, cell in paved_cells { _ = board.lay(cell.spots()[0], [tiles[index % tiles.size]]) }
  expect_room_for_all(board)
  expect_own_sides(board)
}

test "each street builds each of its nouns once, and no building's words hold a mark or a gap" (
  pattern: List<Tile?>,
) {
  set_time_limit(120s)
  board = board_filled_with(pattern)
  scenes = scenes_of(survey_all_streets(board))
  for street in Street.all {
    for at, space in board.line(street) {
      buildings = scenes.count(scene => scene.covers(Spot { street, at }))
      if space is some(:noun(_)) { expect buildings == 1 }
      if space is none | some(:mark(_)) { expect buildings == 0 }
    }
  }
}

fn scene_of(scenes: [Scene], street: Street, caption: Str) -> Scene {
  scenes.first_where(it => it.street == street and it.caption == caption)
    else panic("it isn't built")
}

fn Bounds.height(self) -> F64 { @bottom - @top }

test "between two fences, the giant duck is taller than a full-size cottage, at all 46 places" {
  text = each("cat . giant duck , house", "house , giant duck . cat")
  var spoiled = List<Text>()
  for street in Street.all {
    for at in 0..=street.length - 6 {
      board = board_of([(street, at, text)])
      scenes = scenes_of(survey_all_streets(board))
      duck = scene_of(scenes, street, "a giant duck")
      cottage = scene_of(scenes, street, "a cottage")
      if bounds(duck).height() <= bounds(cottage).height() {
        spoiled.push("{street.title} {at + 1}")
      }

      expect cottage.site.scale > 0.95  // One cell is that much of its width.
      expect_own_sides(board)
      expect_room_for_all(board)
    }
  }

  expect spoiled == []
}

test "with room for both, neither the giant duck nor its cottage shrinks" {
  scenes = scenes_of(survey_all_streets(board_of([(:quay, 5, "giant duck , house")])))
  expect scenes.map(scene => scene.site.scale) == [1.0, 1.0]
}

// The one thing in a scene, and its full heights without and with its wings, balloons and so on.
fn lone_thing(scene: Scene) -> (Thing, List<F64>)? {
  [piece] = scene.picture.pieces else return none
  :figure(thing, _) = piece.part else return none
  (thing, [shape_of(thing).height * piece.scale, scene.extent.height()])
}

// The scale at which a scene fills this land, but for its margins.
fn fit_on(scene: Scene, land: Plot) -> F64 {
  (width, height) = (F64(land.right - land.left) * 36.0, F64(land.bottom - land.top) * 44.0)
  min(1.0, min((width - 4.0) / scene.extent.width(), (height - 6.0) / scene.extent.height()))
}

// Whether a scene could be larger just by spreading over empty grass, inside its fences.
fn has_free_land(scene: Scene, scenes: [Scene], board: Board) -> Bool {
  var taken = scenes.filter(other => other != scene).map(other => other.site.plot)
  for cell in paved_cells {
    left = 2 * cell.column
    taken.push(Plot { left, top: cell.row, right: left + 2, bottom: cell.row + 1 })
    if scene.street.is_across
        and cell.row == scene.street.row
        and board.tile(cell) is some(:mark(_)) {
      taken.push(Plot { left: left + 1, top: 0, right: left + 1, bottom: 15 })
    }
  }

  Plot { left, top, right, bottom } = scene.site.plot
  for way in 0..8 {
    land = Plot {
      left: max(left - way % 2, 0),
      top: max(top - way / 4, 0),
      right: min(right + way / 2 % 2, 30),
      bottom,
    }

    is_free = taken.all(
      it => land.right <= it.left
        or it.right <= land.left
        or land.bottom <= it.top
        or it.bottom <= land.top
    )
    if is_free and fit_on(scene, land) > scene.site.scale { return true }
  }

  false
}

// If a neighbor is smaller than its plot allows, one of its giants must have run out of land.
fn expect_giants_taller(board: Board) {
  scenes = scenes_of(survey_all_streets(board))
  for neighbor in scenes {
    var may_shrink = false
    for giant in scenes {
      (thing, heights) = lone_thing(giant) else continue
      (other, other_heights) = lone_thing(neighbor) else continue
      if neighbor.street != giant.street or not thing.is_giant() or other.adjectives != [] {
        continue
      }

      between =
        board.line(giant.street)[min(giant.last, neighbor.last)..max(giant.first, neighbor.first)]
      if between.filter(it => it is none | some(:mark(_))) != [some(:mark(:comma))] { continue }

      for measure, height in heights {
        if height <= other_heights[measure] { continue }
        expect height * giant.site.scale > other_heights[measure] * neighbor.site.scale
        unshrunk = other_heights[measure] * fit_on(neighbor, neighbor.site.plot)
        if height * giant.site.scale < 1.06 * unshrunk and not has_free_land(giant, scenes, board) {
          may_shrink = true
        }
      }
    }

    expect may_shrink or neighbor.site.scale == fit_on(neighbor, neighbor.site.plot)
  }
}

test "any giant between two fences is taller than the plain things beyond them, at every place" {
  set_time_limit(120s)
  giant = each(Noun.all).name
  for street in Street.all {
    for at in 0..=street.length - 6 {
      board = board_of([(street, at, "tower , giant {giant} , boat")])
      expect_giants_taller(board)
      expect_own_sides(board)
      expect_room_for_all(board)
    }
  }
}

const giant_phrases: List<Text> = [
  "_,", "_,", "_,", "_ _,", "_!", "giant _,", "giant _,", "giant _!", "giant _.", "giant _ _,",
  "giant giant _,", "snowy giant _,", "giant flying _,", "giant _ on,",
]

// Streets that are full of giants and their neighbors, which compete for the land.
fn town_of_giants(seed: u32) -> Board {
  var rng = random.new(seed), board = Board()
  for street in Street.all {
    var tiles = List<Tile>()
    while tiles.size < street.length {
      noun = Noun.all[rng.below(Noun.all.size)]
      tiles += spell(giant_phrases[rng.below(giant_phrases.size)].replace("_", noun.name))
    }

    for at in 0..street.length {
      if board.tile(street.cell(at)) is none { _ = board.lay(Spot { street, at }, [tiles[at]]) }
    }
  }

  board
}

test "giants stay the taller in a crowded town, and cross no fence to do it" (seed: u32) {
  set_time_limit(120s)
  board = town_of_giants(seed)
  expect_giants_taller(board)
  expect_own_sides(board)
  expect_room_for_all(board)
}

test "a household of any size stands in order on its own plot" (seed: u32) {
  set_time_limit(120s)
  for scene in scenes_of(survey_all_streets(town_of_giants(seed))) {
    for size in 1..=16 {
      row = List.filled_by(size, index => scene.resident_x(index, size))
      expect row == row.sorted_by(x => x) and row[0] - 10.0 >= F64(scene.site.plot.left * 36)
      expect row[size - 1] + 10.0 <= F64(scene.site.plot.right * 36)
    }
  }
}

test "on a street that nothing crosses, a building may stand where the lane would be" {
  readings = survey_some_streets(board_of([(:comma, 3, "giant duck house")]), [:comma])
  expect readings.size == 1
  site = scenes_of(readings, streets: [:comma])[0].site
  expect (site.x, site.y, site.scale) == (4.5 * 72.0, 9.0 * 44.0 - 6.0, 1.0)
}

test "wherever a puzzle's marks go, each building finds room behind its own words" (seed: u32) {
  set_time_limit(120s)
  var rng = random.new(seed)
  var attempt = Attempt(Puzzle.all[rng.below(Puzzle.all.size)])
  while attempt.marks_left() > 0 {
    attempt.pick(Street.comma.cell(rng.below(15)))
    attempt.lay([:mark(Mark.all[rng.below(4)])])
    board = attempt.editor().board
    expect_own_sides(board, streets: [:comma])
    expect_room_for_all(board, streets: [:comma])
    for scene in scenes_of(survey_some_streets(board, [:comma]), streets: [:comma]) {
      expect scene.site.plot.bottom == 9
    }
  }
}
