// Measures what the browser draws, since the tests of the plots take each building's size on trust.
import random
import test_tabs { BoundingBox, BrowserTab, css }
import ../helpers { holds, open_still_tab, shapes_in, store_town }
import ../language/words { Noun, all_tiles }
import ../town/board { Board }
import ../town/samples { board_filled_with, board_of, solution }
import ../town/scenes { Scene, scenes_of }
import ../town/streets { paved_cells }
import ../town/survey { survey_all_streets }
import ../town/town { Town }

with test_tabs

// The part of the screen that a building was given. It may go past that by the width of an outline.
fn room_for(scene: Scene, grid: BoundingBox) -> BoundingBox {
  (unit, outline) = (grid.width / 1080.0, 1.5)
  (width, height) =
    (scene.extent.width() * scene.site.scale, scene.extent.height() * scene.site.scale)
  BoundingBox {
    x: grid.x + (scene.site.x - width / 2.0 - outline) * unit,
    y: grid.y + (scene.site.y - height - outline) * unit,
    width: (width + 2.0 * outline) * unit,
    height: (height + 2.0 * outline) * unit,
  }
}

fn expect_drawn_on_plots(tab: BrowserTab, board: Board) {
  store_town(tab, Town().rebuilt(board))
  scenes = scenes_of(survey_all_streets(board))
  expect tab.count(css(".scene")) == scenes.size

  spaces = tab.bounding_boxes(css(".paving"))
  expect spaces.size == paved_cells.size
  grid = tab.bounding_box(css("#town-grid"))
  for index, scene in scenes {
    shapes = shapes_in(tab, ":nth-child({index + 1} of .scene)")
    expect not shapes.is_empty()
    room = room_for(scene, grid)
    for shape in shapes {
      expect not spaces.any(space => space.overlaps(shape))
      expect holds(room, shape)
    }
  }
}

test "a long row of signs keeps off Linking Lane" {
  board = board_of([(:comma, 0, "cat dog duck whale cat dog duck house")])
  expect_drawn_on_plots(open_still_tab(), board)
}

test "the solution's balloons keep off High Street" {
  expect_drawn_on_plots(open_still_tab(), board_of(solution))
}

test "every noun keeps to its plot, whatever is added to it" {
  set_time_limit(120s)
  tab = open_still_tab()
  for noun in Noun.all.map(it => it.name) {
    expect_drawn_on_plots(tab, board_of([
      (:high, 0, "flying {noun}, {noun}! snowy {noun}, glowing {noun}, giant glowing {noun}"),
      (:comma, 0, "giant flying {noun}, wonky {noun}, giant {noun}, tiny {noun}, green {noun}"),
      (:quay, 0, "{noun} over whale, {"dog ".repeat(10)} {noun}"),
    ]))
  }
}

test "whatever a town of random tiles builds keeps to its plot" {
  set_time_limit(120s)
  tab = open_still_tab()
  var rng = random.new(1)
  for _ in 0..12 {
    pattern = paved_cells.map(_ => some(all_tiles[rng.below(all_tiles.size)]))
    expect_drawn_on_plots(tab, board_filled_with(pattern))
  }
}

test "every noun keeps to its plot when something bursts out of it" {
  set_time_limit(120s)
  tab = open_still_tab()
  for noun in Noun.all.map(it => it.name) {
    expect_drawn_on_plots(tab, board_of([
      (:high, 5, "giant whale in {noun}"),
      (:comma, 0, "flying tower and mill in wonky dog {noun}"),
    ]))
  }
}
