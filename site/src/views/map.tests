import test_tabs { BoundingBox, BrowserTab, css, open_tab }
import ../helpers {
  building_box, built_on, holds, open_puzzle, open_still_tab, open_window, set_streets, space,
  store_town, take_every_tile, write,
}
import ../language/words { spell }
import ../town/board { Board }
import ../town/samples { board_of, solution }
import ../town/streets { Street, paved_cells }
import ../town/town { Town }

with test_tabs

test "the cat is drawn on its house, which stands just behind its words" {
  tab = open_tab("/")
  tab.set_reduced_motion(true)
  cat = tab.bounding_box(css(".scene .a-cat"))
  house = tab.bounding_box(css(".scene .paint-red"))
  word = tab.bounding_box(space("High Street", 4))
  expect house.y < cat.y + cat.height < house.y + house.height / 3.0
  expect (house.y + house.height - word.y).abs() < word.height / 4.0
  expect (house.x + house.width / 2.0 - word.x).abs() < word.width / 4.0
}

test "the cursor rings the space that the next tile will fill" {
  tab = open_tab("/")
  tab.click("Lay house")
  expect tab.attribute(css(".cursor"), "transform") == "translate(576 396)"
  expect tab.attribute(space("Comma Street", 9), "transform") == "translate(576 396)"
}

test "each adjective and mark shows on its own thing, and not beyond a comma" {
  tab = open_tab("/")
  take_every_tile(tab, clears_streets: true)
  write(tab, "High Street", 1, "snowy dog, wonky cat, glowing mill, flying duck, yellow blue whale")
  write(tab, "Comma Street", 1, "teapot! moon?")
  for (look, owner) in [
    (".snowy", "dog"), (".wonky", "cat"), (":has(.halo)", "mill"), (":has(.flap)", "duck"),
    (".paint-green", "whale"), (":has(.balloon)", "teapot"), (".mood-ghostly", "moon"),
  ] {
    expect tab.count(css(".scene .figure{look}")) == 1
    expect tab.count(css(".scene .a-{owner}{look}")) == 1
  }
}

test "the giant duck is drawn taller than its cottage, and between the feet of its fences" {
  set_time_limit(120s)
  text = each("cat . giant duck , house", "house , giant duck . cat")
  tab = open_still_tab()
  for at in 0..=Street.quay.length - 6 {
    set_streets(tab, board_of([(:quay, at, text)]))
    duck = building_box(tab, "a giant duck, on Question Quay")
    expect duck.height > 1.1 * building_box(tab, "a cottage, on Question Quay").height
    [left, right] = tab.bounding_boxes(css(".fence > :last-child")).sorted_by(foot => foot.x)
      else panic("there are two marks")
    expect left.x + left.width < duck.x and duck.x + duck.width < right.x
  }
}

test "a building that makes way for a giant doesn't stand on a fence" {
  tab = open_still_tab()
  set_streets(tab, board_of([(:quay, 1, "cat . giant duck , house")]))
  duck = building_box(tab, "a duck, on Linking Lane")
  expect not tab.bounding_boxes(css(".fence")).any(fence => fence.overlaps(duck))
}

fn expect_residents_off_streets(tab: BrowserTab) {
  kept_clear = tab.bounding_boxes(css(".laid text, .paving"))
  for resident in tab.bounding_boxes(css(".resident")) {
    expect not kept_clear.any(box => box.overlaps(resident))
  }
}

test "all sixteen residents are drawn, and none covers a tile's lettering" {
  tab = open_still_tab()
  set_streets(tab, board_of(solution))
  expect tab.bounding_boxes(css(".resident")).size == 16
  expect_residents_off_streets(tab)
}

// Three people share one narrow tower, with fences all around to keep its plot small.
fn crowd_a_tower(tab: BrowserTab, street: Street, at: Int) {
  var board = board_of([(street, at, "giant flying wonky tower on moon on hill?")])
  for cell in paved_cells {
    filler = spell(if (cell.row + cell.column) % 2 == 0 { "," } else { "giant" })
    if board.tile(cell) is none { _ = board.lay(cell.spots()[0], filler) }
  }

  store_town(tab, Town().rebuilt(board_of(solution)).rebuilt(board))
  expect tab.count(css(".resident")) == 3
}

test "a household that's wider than its tower keeps off Linking Lane" {
  tab = open_still_tab()
  crowd_a_tower(tab, :lane, 4)
  expect_residents_off_streets(tab)
}

test "a household keeps off every street, wherever its words lie" {
  set_time_limit(120s)
  tab = open_still_tab()
  for street in Street.all {
    for at in 0..=street.length - 9 {
      crowd_a_tower(tab, street, at)
      expect_residents_off_streets(tab)
    }
  }
}

test "a comma on a crossing fences the castle off from the tower, and leaves the alley usable" {
  tab = open_still_tab()
  set_streets(tab, board_of([(:quay, 8, "giant tower , tower")]))
  fence = tab.bounding_box(css(".fence"))
  castle = building_box(tab, "a castle, on Question Quay")
  expect castle.x + castle.width < fence.x
  expect fence.x + fence.width < building_box(tab, "a tower, on Question Quay").x

  tab.click(space("Adjective Alley", 12))
  tab.click("Lay cat")
  expect tab.name_of(space("Adjective Alley", 12)) == "Adjective Alley 12, cat"
  word = tab.bounding_box(css(".laid text", text: "cat"))
  expect not tab.bounding_boxes(css(".fence > *")).any(part => part.overlaps(word))
}

test "at every crossing, a mark's fence parts the one run that goes through it, and hides no tile" {
  set_time_limit(120s)
  tab = open_still_tab()
  for cell in paved_cells {
    [across, down] = cell.spots() else continue
    for (run, other) in [(across, down), (down, across)] {
      // The other street is empty, or has a tile as near as it can be without joining the run.
      for bystander in ["", "red"] {
        set_streets(tab, board_of([
          (run.street, run.at - 1, "cat ,"),
          (other.street, other.at - 2, bystander),
        ]))
        mark = tab.bounding_box(css(".laid.kind-mark .face"))
        fence = tab.bounding_box(css(".fence"))
        if run == across {
          expect mark.x < fence.x and fence.x + fence.width < mark.x + mark.width
          expect fence.height > max(fence.width, mark.height)
        } else {
          expect fence.x < mark.x and mark.x + mark.width < fence.x + fence.width
        }

        tiles = tab.bounding_boxes(css(".laid rect"))
        for part in tab.bounding_boxes(css(".fence > *")) {
          expect not tiles.any(tile => tile.overlaps(part))
        }
      }
    }
  }
}

test "a cat on a dog leaves both faces in sight" {
  tab = open_still_tab()
  set_streets(tab, board_of([(:comma, 5, "cat on dog")]))
  for (owner, other) in [("cat", "dog"), ("dog", "cat")] {
    body = tab.bounding_box(css(".scene .a-{other}"))
    for feature in tab.bounding_boxes(css(".scene .a-{owner} .ink")) {
      expect not body.overlaps(feature)
    }
  }
}

test "a cat and a dog are both inside their house, with their faces in sight" {
  tab = open_still_tab()
  set_streets(tab, board_of([(:comma, 5, "cat and dog in house")]))
  room = tab.bounding_box(css(".scene .room"))
  (cat, dog) = (tab.bounding_box(css(".scene .a-cat")), tab.bounding_box(css(".scene .a-dog")))
  expect holds(tab.bounding_box(css(".scene .a-house")), room)
  expect holds(room, cat) and holds(room, dog) and not cat.overlaps(dog)
}

test "a whale is inside its teapot, and a tree that can't fit comes out of the top" {
  tab = open_still_tab()
  set_streets(tab, board_of([(:comma, 5, "tree and whale in teapot")]))
  expect holds(tab.bounding_box(css(".scene rect.room")), tab.bounding_box(css(".scene .a-whale")))

  [pot, _, lip] = tab.bounding_boxes(css(".scene .a-teapot")) else panic("it has a hole and a lip")
  trunk = tab.bounding_box(css(".scene .a-tree .wood"))
  expect lip.overlaps(pot) and lip.y < trunk.y + trunk.height < lip.y + lip.height
  expect lip.x < trunk.x and trunk.x + trunk.width < lip.x + lip.width
}

test "a kitten in a tree and a boat is drawn once, in the boat" {
  tab = open_still_tab()
  set_streets(tab, Board())
  write(tab, "Comma Street", 1, "tiny cat in tree and boat")
  expect built_on(tab, "Comma Street") == ["a kitten in a tree and a boat"]
  [kitten] = tab.bounding_boxes(css(".scene .a-cat")) else panic("there's one kitten")
  (tree, boat) =
    (tab.bounding_box(css(".scene .a-tree")), tab.bounding_boxes(css(".scene .a-boat"))[0])
  expect holds(boat, kitten) and not tree.overlaps(kitten) and tree.x + tree.width <= boat.x
}

fn is_in_frame(tab: BrowserTab, target: Str) -> Bool {
  holds(tab.bounding_box(css(".zoomable-frame")), tab.bounding_box(target))
}

test "on a phone held sideways, the map follows the cursor to the end of Comma Street" {
  set_time_limit(120s)
  (width, height) = each((667, 375), (740, 360), (640, 360))
  tab = open_window(width, true, height: height)
  for word in ["house", "on", "hill", "comma", "cat", "in", "tree"] { tab.tap("Lay {word}") }
  expect tab.attribute(space("Comma Street", 15), "tabindex") == "0"
  expect is_in_frame(tab, space("Comma Street", 15))
}

// Where the town is drawn in the map's frame, however the page has been scrolled.
fn town_offset(tab: BrowserTab) -> (F64, F64) {
  [frame, town] = tab.bounding_boxes(css(".zoomable-frame, #town-grid")) else panic("it has both")
  (town.x - frame.x, town.y - frame.y)
}

// After each press the cursor's space is whole in the frame, and the map has moved only if it had
// to.
fn expect_map_to_follow(tab: BrowserTab, key: Str, presses: Int) {
  for _ in 0..presses {
    (left, top) = town_offset(tab)
    tab.press(key)
    [frame, town, ring] = tab.bounding_boxes(css(".zoomable-frame, #town-grid, .space:focus"))
      else panic("the cursor has the focus")
    expect holds(frame, ring)

    (right, down) = (town.x - frame.x - left, town.y - frame.y - top)
    unmoved = BoundingBox { ..ring, x: ring.x - right, y: ring.y - down }
    expect right.hypot(down) < 0.1 or not holds(frame, unmoved)
  }
}

const screens = [(667, 375), (740, 360), (640, 360), (320, 568), (390, 800), (1280, 800)]

// A phone starts zoomed in, and a desktop doesn't. One more press takes either to the limit.
fn zoom_in(tab: BrowserTab, is_to_limit: Bool) {
  if tab.is_disabled("Zoom out") { tab.click("Zoom in") }
  if is_to_limit { tab.click("Zoom in") }
  expect tab.is_disabled("Zoom in") == is_to_limit
}

test "at any size and zoom, the map follows the cursor to both ends of every street" {
  set_time_limit(480s)
  (width, height) = each(screens)
  tab = open_window(width, true, height: height)
  zoom_in(tab, each(false, true))
  for (key, presses, street, number) in [
    ("left", 7, "Comma Street", 1), ("up", 1, "High Street", 1), ("right", 4, "Linking Lane", 3),
    ("up", 2, "Linking Lane", 1), ("right", 1, "Adjective Alley", 1),
    ("down", 2, "High Street", 11), ("right", 4, "High Street", 15),
    ("down", 1, "Comma Street", 15), ("down", 1, "Question Quay", 15),
    ("left", 4, "Adjective Alley", 13), ("left", 6, "Linking Lane", 13),
    ("left", 4, "Question Quay", 1),
  ] {
    expect_map_to_follow(tab, key, presses)
    expect tab.is_focused(space(street, number))
  }
}

test "at any size and zoom, the map follows the cursor to both ends of a puzzle's street" {
  set_time_limit(480s)
  (width, height) = each(screens)
  tab = open_window(width, true, height: height)
  open_puzzle(tab, 1)
  zoom_in(tab, each(false, true))
  for (key, presses, number) in [("left", 5, 1), ("right", 14, 15)] {
    expect_map_to_follow(tab, key, presses)
    expect tab.is_focused(space("Comma Street", number))
  }
}
