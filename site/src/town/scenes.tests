import ../language/words { Tile }
import ./board { Board }
import ./samples { board_of }
import ./streets { paved_cells }
import ./survey { survey }

data Bounds { left: F64, top: F64, right: F64, bottom: F64 }

fn bounds(scene: Scene) -> Bounds {
  Site { x, y, scale, .. } = scene.site
  half = scene.picture.width * scale / 2.0
  Bounds {
    left: x - half,
    top: y - scene.picture.height * scale + 0.01,
    right: x + half,
    bottom: y,
  }
}

fn expect_room_for_all(board: Board) {
  var taken = paved_cells.map(cell => {
    (left, top) = (F64(cell.column * 72), F64(cell.row * 44))
    Bounds { left, top, right: left + 72.0, bottom: top + 44.0 }
  })

  for scene in scenes_of(survey(board)) {
    a = bounds(scene)
    expect a.left >= 0.0 and a.right <= 1080.0 and a.top >= 0.0
    expect taken.all(
      b => a.right <= b.left or b.right <= a.left or a.bottom <= b.top or b.bottom <= a.top
    )
    taken.push(a)
  }
}

test "with room to spare, a building is full size and right behind its words" {
  site = scenes_of(survey(board_of([(:comma, 6, "giant duck house")])))[0].site
  expect (site.x, site.y, site.scale) == (7.5 * 72.0, 9.0 * 44.0 - 6.0, 1.0)
}

test "buildings keep to their own sides of a comma" {
  scenes = scenes_of(survey(board_of([(:comma, 6, "giant duck, house")])))
  expect bounds(scenes[0]).right < 8.5 * 72.0 < bounds(scenes[1]).left
}

test "the most crowded town has room for everything" {
  var board = Board()
  for cell in paved_cells {
    tile: Tile = if (cell.column + cell.row) % 2 == 0 { :noun(:whale) } else { :mark(:comma) }
    _ = board.lay(cell.spots()[0], [tile])
  }

  expect_room_for_all(board)
}

test "in a full town, no building covers a street or another building" (tiles: List<Tile>) {
  set_time_limit(120s)
  if tiles.is_empty() { return }
  var board = Board()
  for index, cell in paved_cells { _ = board.lay(cell.spots()[0], [tiles[index % tiles.size]]) }
  expect_room_for_all(board)
}
