import test_tabs { BrowserTab, css, open_blank_tab, open_tab, wait }
import ../helpers { built_on, carry, labels, laid, open_still_tab, set_streets, space, write }
import ../town/samples { board_of }

with test_tabs

test "a dragged tile shows what it would build, and only a drop builds it" {
  tab = open_tab("/")
  carry(tab, "Lay house", space("Comma Street", 8))
  expect built_on(tab, "Comma Street") == ["a mansion for a duck"]
  tab.press("backspace")
  tab.press("escape")
  tab.pointer_up()
  expect built_on(tab, "Comma Street") == ["a giant duck"]
  expect tab.is_visible("Wonders 0/16") and tab.is_disabled("Undo")

  carry(tab, "Lay house", css("h1"))
  tab.point_at("Lay house", 12, 12)
  tab.pointer_up()
  expect tab.is_disabled("Undo") and tab.count(css(".carried")) == 0

  carry(tab, "Lay house", space("Comma Street", 8))
  tab.pointer_up()
  expect tab.texts(css(".wishes h2")) == ["1 of 16 at home"]
}

test "a laid tile is dragged along its street, or back to the tray" {
  tab = open_tab("/")
  write(tab, "Comma Street", 8, ", house")
  carry(tab, space("Comma Street", 8), space("Comma Street", 7))
  tab.pointer_up()
  expect built_on(tab, "Comma Street") == ["a cottage for a duck"]
  carry(tab, space("Comma Street", 7), "Lay cat")
  tab.pointer_up()
  expect built_on(tab, "Comma Street") == ["a mansion for a duck"]
}

test "after a drag, Remove takes the tile that was dragged" {
  tab = open_tab("/")
  tab.click("Lay house")
  carry(tab, space("Comma Street", 7), space("Question Quay", 2))
  tab.pointer_up()
  expect tab.texts(css(".remove")) == ["Remove duck"]
}

test "a full street refuses a drop, says so, and leaves nothing to undo" {
  tab = open_still_tab()
  set_streets(tab, board_of([(:high, 0, "cat ".repeat(15))]))
  carry(tab, "Lay house", space("High Street", 2))
  tab.pointer_up()
  expect tab.is_visible("That street is full.") and tab.is_disabled("Undo")
  expect laid(tab) == "cat ".repeat(15).trim()
}

// The tiles, and where the cursor is, which way it points and whether it's ringed.
fn streets_shown(tab: BrowserTab) -> (List<Text>, Text?, Text?, Int) {
  (
    labels(tab, ".space:has(.laid)"),
    tab.attribute(css(".cursor"), "transform"),
    tab.attribute(css(".cursor path"), "d"),
    tab.count(css(".cursor rect")),
  )
}

test "any drag leaves just what it showed, or after Escape, what was there before" {
  set_time_limit(120s)
  tab = open_still_tab()
  for from in ["Lay cat", space("High Street", 3), space("High Street", 5)] {
    for to in [space("Comma Street", 7), space("Question Quay", 5), css("h1")] {
      before = streets_shown(tab)
      carry(tab, from, to)
      tab.press("escape")
      tab.pointer_up()
      expect streets_shown(tab) == before

      carry(tab, from, to)
      preview = streets_shown(tab)
      tab.pointer_up()
      expect streets_shown(tab) == preview
      tab.press("ctrl+z")
    }
  }
}

test "a click that slips still picks its tile, and the next click is heard" {
  tab = open_tab("/")
  carry(tab, space("High Street", 4), space("High Street", 4))
  tab.pointer_up()
  expect tab.texts(css(".remove")) == ["Remove red"]
  tab.click(space("Question Quay", 1))
  expect tab.texts(css(".reader small")) == ["Question Quay"]
}

test "zoomed in, picking and dragging leave the map still, and it follows the arrow keys" {
  tab = open_tab("/")
  tab.click("Zoom in")
  wait(1s)
  before = tab.bounding_box(css("#town-grid"))
  tab.double_click(space("Comma Street", 11))
  carry(tab, space("Comma Street", 6), space("Comma Street", 9))
  tab.pointer_up()
  wait(1s)
  expect built_on(tab, "Comma Street") == ["a duck"]
  expect tab.bounding_box(css("#town-grid")) == before

  tab.press("down")
  wait(1s)
  (ring, frame) = (tab.bounding_box(space("Question Quay", 10)), tab.bounding_box(css(".map")))
  expect frame.y <= ring.y and ring.y + ring.height <= frame.y + frame.height
}

test "on a phone, a finger taps tiles, and rests on one to carry it" {
  tab = open_blank_tab()
  tab.add_touch_screen()
  tab.resize(390, 800)
  tab.visit("/")
  for target in ["Lay house", space("Comma Street", 7), "Lay comma"] { tab.tap(target) }
  expect built_on(tab, "Comma Street") == ["a cottage for a duck"]

  before = tab.bounding_box(css("#town-grid"))
  tab.finger_down(space("Comma Street", 7), 20, 15)
  wait(1s)
  tab.finger_move(space("Comma Street", 8), 20, 15)
  tab.finger_up()
  wait(1s)
  expect built_on(tab, "Comma Street") == ["a cottage", "a giant duck"]
  expect tab.bounding_box(css("#town-grid")).x == before.x
  expect not tab.overflows_horizontally(css("html"))
}
