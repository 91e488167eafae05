import json
import test_tabs { BoundingBox, BrowserTab, css, open_blank_tab, open_tab, wait }
import ./puzzles/attempts { Attempt }
import ./puzzles/catalog { Puzzle }
import ./town/board { Board }
import ./town/town { Town }

pub fn open_still_tab() -> BrowserTab {
  tab = open_tab("/")
  tab.set_reduced_motion(true)
  tab
}

// Controls are larger on a touch screen.
pub fn open_window(width: Int, has_touch: Bool, height: Int = 800) -> BrowserTab {
  tab = open_blank_tab()
  if has_touch { tab.add_touch_screen() }
  tab.resize(width, height)
  tab.set_reduced_motion(true)
  tab.visit("/")
  tab
}

// Each save is a key and its text, and is there before the page loads.
pub fn open_with_saves(saves: [(Text, Text)]) -> BrowserTab {
  tab = open_blank_tab()
  for (key, text) in saves { tab.store(:local, key, text) }
  tab.visit("/")
  tab
}

// Saves a town as another tab would. Unless it `is_heard`, this tab sleeps through that.
pub fn store_town(tab: BrowserTab, town: Town, is_heard: Bool = true) {
  tab.store(:local, "town", json.encode(town), is_heard: is_heard)
}

// Shows a town with these streets, and every tile in its tray.
pub fn set_streets(tab: BrowserTab, board: Board) {
  var town = Town().rebuilt(board)
  town.has_all_tiles = true
  store_town(tab, town)
}

// Turns on Guide's switch, and leaves Guide by closing it or by clearing the streets.
pub fn take_every_tile(tab: BrowserTab, clears_streets: Bool = false) {
  for label in ["Guide", "Give me every tile now"] { tab.click(label) }
  if clears_streets {
    for label in ["Clear the streets", "Clear"] { tab.click(label) }
  } else {
    tab.click("Close")
  }
}

// Spaces are numbered from 1, as the page does aloud.
pub fn space(street: Str, number: Int) -> Text { css(".space[aria-label*='{street} {number},']") }

pub fn write(tab: BrowserTab, street: Str, number: Int, text: Str) {
  tab.click(space(street, number))
  tab.type("Type words", text)
  tab.press("enter")
}

pub fn open_puzzle(tab: BrowserTab, number: Int) {
  tab.click(css(".masthead > div > button:last-of-type"))
  tab.click(css(".puzzles li:nth-child({number}) button"))
}

// The faces of all the tiles on the map.
pub fn laid(tab: BrowserTab) -> Text { tab.texts(css(".laid")).join(" ") }

// Whether each line of a visitor's card is met, as a screen reader is told.
pub fn ticks(tab: BrowserTab) -> Text {
  tab.texts(css(".visitor .sr-only")).join(" ").replace("Not met:", "no").replace("Met:", "yes")
}

// Lays the marks of its hint's answer in a puzzle that's open and bare.
pub fn solve(tab: BrowserTab, puzzle: Puzzle) {
  for offset, tile in puzzle.card().answer {
    if tile is not :mark(_) { continue }
    tab.press_in(space("Comma Street", Attempt(puzzle).run.start + offset + 1), "enter")
    tab.press_in("Lay {tile.title()}", "enter")
  }
}

// Leaves the pointer down.
pub fn carry(tab: BrowserTab, from: Str, to: Str) {
  tab.point_at(from, 12, 12)
  tab.pointer_down()
  tab.point_at(from, 24, 14)
  tab.point_at(to, 20, 15)
  wait(100ms)
}

// What's drawn on a street, in alphabetical order.
pub fn built_on(tab: BrowserTab, street: Str) -> List<Text> {
  scenes = labels(tab, ".scene[aria-label$='{street}']")
  scenes.map(label => label.replace(", on {street}", "")).sorted()
}

// The labels of the elements that match, which have to be siblings.
pub fn labels(tab: BrowserTab, selector: Str) -> List<Text> {
  List.filled_by(tab.count(css(selector)), index => {
    tab.attribute(css(":nth-child({index + 1} of {selector})"), "aria-label") else ""
  })
}

// Every shape in the building that matches, but for its light, smoke and shadow.
pub fn shapes_in(tab: BrowserTab, selector: Str) -> List<BoundingBox> {
  solid = ":is(path, rect, circle, ellipse):not(.halo, .beam, .smoke, .shadow)"
  tab.bounding_boxes(css("{selector} {solid}"))
}

// The box around those shapes, for the building that has this label.
pub fn building_box(tab: BrowserTab, label: Str) -> BoundingBox {
  shapes = shapes_in(tab, ".scene[aria-label='{label}']")
  var left = shapes[0].x, top = shapes[0].y, right = left, bottom = top
  for shape in shapes {
    (left, right) = (min(left, shape.x), max(right, shape.x + shape.width))
    (top, bottom) = (min(top, shape.y), max(bottom, shape.y + shape.height))
  }

  BoundingBox { x: left, y: top, width: right - left, height: bottom - top }
}

pub fn holds(outer: BoundingBox, inner: BoundingBox) -> Bool {
  outer.x <= inner.x
    and inner.x + inner.width <= outer.x + outer.width
    and outer.y <= inner.y
    and inner.y + inner.height <= outer.y + outer.height
}

// A tab, and the bounds of its window.
pub data Screen { tab: BrowserTab, window: BoundingBox }

pub fn open_screen(width: Int, height: Int, has_touch: Bool = true) -> Screen {
  Screen {
    tab: open_window(width, has_touch, height: height),
    window: BoundingBox { x: 0.0, y: 0.0, width: F64(width), height: F64(height) },
  }
}

// Each match is whole in the window and in all of its `frames`, and nothing lies over it.
pub fn Screen.expect_whole(self, selector: Str, count: Int, frames: Str) {
  boxes = @tab.bounding_boxes(css(selector))
  expect boxes.size == count
  for frame in @tab.bounding_boxes(css(".game, {frames}")) + [@window] {
    expect boxes.all(box => holds(frame, box))
  }

  for cover in @tab.bounding_boxes(css(".map button, .whole-run, .answer, .loss, .toast")) {
    expect not boxes.any(box => box.overlaps(cover))
  }
}

// The tray has this many marks, which are whole without scrolling. In a puzzle, so is "Marks left".
pub fn Screen.expect_marks_in_sight(self, count: Int, is_puzzle: Bool = false) {
  expect holds(@window, @tab.bounding_box(css(".game")))
  expect @tab.count(css(".tray .kind-mark")) == count
  @expect_whole(".tray .kind-mark, .allowance", count + Int(is_puzzle), ".tray")
}
