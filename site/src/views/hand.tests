import test_tabs { BrowserTab, css, open_blank_tab, open_tab, wait }
import ../helpers {
  built_on, carry, labels, laid, open_puzzle, open_still_tab, open_window, set_streets, space,
  write,
}
import ../town/board { Board }
import ../town/samples { board_of }

with test_tabs

test "a dragged tile shows what it would build, and only a drop builds it" {
  tab = open_tab("/")
  carry(tab, "Lay house", space("Comma Street", 8))
  expect built_on(tab, "Comma Street") == ["a mansion for a duck"]
  tab.press("backspace")
  tab.press("escape")
  tab.pointer_up()
  expect built_on(tab, "Comma Street") == ["a giant duck"]
  expect tab.is_visible("Wonders 0/16") and tab.is_disabled("Undo")

  carry(tab, "Lay house", css("h1"))
  tab.point_at("Lay house", 12, 12)
  tab.pointer_up()
  expect tab.is_disabled("Undo") and tab.count(css(".carried")) == 0

  carry(tab, "Lay house", space("Comma Street", 8))
  tab.pointer_up()
  expect tab.texts(css(".wishes h2")) == ["1 of 16 at home"]
}

test "a laid tile is dragged along its street, or back to the tray" {
  tab = open_tab("/")
  write(tab, "Comma Street", 8, ", house")
  carry(tab, space("Comma Street", 8), space("Comma Street", 7))
  tab.pointer_up()
  expect built_on(tab, "Comma Street") == ["a cottage for a duck"]
  carry(tab, space("Comma Street", 7), "Lay cat")
  tab.pointer_up()
  expect built_on(tab, "Comma Street") == ["a mansion for a duck"]
}

test "after a drag, Remove takes the tile that was dragged" {
  tab = open_tab("/")
  tab.click("Lay house")
  carry(tab, space("Comma Street", 7), space("Question Quay", 2))
  tab.pointer_up()
  expect tab.texts(css(".remove")) == ["Remove duck"]
}

test "a full street refuses a drop, says so, and leaves nothing to undo" {
  tab = open_still_tab()
  set_streets(tab, board_of([(:high, 0, "cat ".repeat(15))]))
  carry(tab, "Lay house", space("High Street", 2))
  tab.pointer_up()
  expect tab.is_visible("That street is full.") and tab.is_disabled("Undo")
  expect laid(tab) == "cat ".repeat(15).trim()
}

// The tiles, and where the cursor is, which way it points and whether it's ringed.
fn streets_shown(tab: BrowserTab) -> (List<Text>, Text?, Text?, Int) {
  (
    labels(tab, ".space:has(.laid)"),
    tab.attribute(css(".cursor"), "transform"),
    tab.attribute(css(".cursor path"), "d"),
    tab.count(css(".cursor rect")),
  )
}

test "any drag leaves just what it showed, or after Escape, what was there before" {
  set_time_limit(120s)
  tab = open_still_tab()
  for from in ["Lay cat", space("High Street", 3), space("High Street", 5)] {
    for to in [space("Comma Street", 7), space("Question Quay", 5), css("h1")] {
      before = streets_shown(tab)
      carry(tab, from, to)
      tab.press("escape")
      tab.pointer_up()
      expect streets_shown(tab) == before

      carry(tab, from, to)
      preview = streets_shown(tab)
      tab.pointer_up()
      expect streets_shown(tab) == preview
      tab.press("ctrl+z")
    }
  }
}

test "a click that slips still picks its tile, and the next click is heard" {
  tab = open_tab("/")
  carry(tab, space("High Street", 4), space("High Street", 4))
  tab.pointer_up()
  expect tab.texts(css(".remove")) == ["Remove red"]
  tab.click(space("Question Quay", 1))
  expect tab.texts(css(".reader small")) == ["Question Quay"]
}

test "zoomed in, picking and dragging leave the map still, and it follows the arrow keys" {
  tab = open_tab("/")
  tab.click("Zoom in")
  wait(1s)
  before = tab.bounding_box(css("#town-grid"))
  tab.double_click(space("Comma Street", 11))
  carry(tab, space("Comma Street", 6), space("Comma Street", 9))
  tab.pointer_up()
  wait(1s)
  expect built_on(tab, "Comma Street") == ["a duck"]
  expect tab.bounding_box(css("#town-grid")) == before

  tab.press("down")
  wait(1s)
  (ring, frame) = (tab.bounding_box(space("Question Quay", 10)), tab.bounding_box(css(".map")))
  expect frame.y <= ring.y and ring.y + ring.height <= frame.y + frame.height
}

test "on a phone, a finger taps tiles, and rests on one to carry it" {
  tab = open_blank_tab()
  tab.add_touch_screen()
  tab.resize(390, 800)
  tab.visit("/")
  for target in ["Lay house", space("Comma Street", 7), "Lay comma"] { tab.tap(target) }
  expect built_on(tab, "Comma Street") == ["a cottage for a duck"]

  before = tab.bounding_box(css("#town-grid"))
  tab.finger_down(space("Comma Street", 7), 20, 15)
  wait(1s)
  tab.finger_move(space("Comma Street", 8), 20, 15)
  tab.finger_up()
  wait(1s)
  expect built_on(tab, "Comma Street") == ["a cottage", "a giant duck"]
  expect tab.bounding_box(css("#town-grid")).x == before.x
  expect not tab.overflows_horizontally(css("html"))
}

fn expect_one_house_laid(tab: BrowserTab) {
  expect built_on(tab, "Comma Street") == ["a mansion for a duck"]
  expect laid(tab).contains("giant duck house duck in") and tab.is_visible("1 of 16 at home")
  tab.press("ctrl+z")
  expect built_on(tab, "Comma Street") == ["a giant duck"] and tab.is_disabled("Undo")
}

test "a finger that rests on a tray tile lays it" {
  tab = open_window(390, true)
  tab.finger_down("Lay house", 20, 15)
  wait(each(350ms, 2s))
  tab.finger_up()
  expect_one_house_laid(tab)
}

test "a click that slips within a tray tile lays it" {
  tab = open_still_tab()
  tab.point_at("Lay house", 20, 15)
  tab.pointer_down()
  tab.point_at("Lay house", 27, 15)
  tab.pointer_up()
  expect_one_house_laid(tab)
}

test "after a click that slips, Enter and Space on the tray each lay a tile" {
  tab = open_still_tab()
  tab.point_at("Lay house", 20, 15)
  tab.pointer_down()
  tab.point_at("Lay house", 27, 15)
  tab.pointer_up()
  tab.press_in("Lay on", "enter")
  tab.press_in("Lay hill", "space")
  expect built_on(tab, "Comma Street") == ["a mansion for a duck on a hill"]
}

test "a finger that rests on a puzzle's mark lays it" {
  tab = open_window(390, true)
  open_puzzle(tab, 1)
  wait(1s)
  tab.finger_down("Lay comma", 20, 15)
  wait(1s)
  tab.finger_up()
  expect laid(tab) == ", giant duck house" and tab.is_visible("Marks left: 0")
}

// Where a press on the tray's “house” goes before it's back there, and whether that's on the tile.
table Wander | target: Str | x: F64 | stays: Bool {
  nowhere    | "Lay house" | 10.0   | true
  slip       | "Lay house" | 17.0   | true
  far_side   | "Lay house" | 50.0   | true
  neighbor   | "Lay tree"  | 10.0   | false
  zoom       | "Zoom in"   | 10.0   | false
}

fn slide(tab: BrowserTab, is_finger: Bool, target: Str, x: F64) {
  if is_finger { tab.finger_move(target, x, 15) } else { tab.point_at(target, x, 15) }
}

test "any press lays its tile once if it stays on it, and nothing if it leaves or Escape comes first" {
  set_time_limit(240s)
  (is_finger, escapes) = (each(true, false), each(false, true))
  tab = open_window(390, is_finger)
  tab.press_in("Lay house", "enter")  // The tray grows with the first house, and not after that.
  expect_one_house_laid(tab)

  before = laid(tab)
  for wander in Wander.all {
    for (first_rest, last_rest) in [(0s, 0s), (350ms, 0s), (0s, 2s)] {
      if is_finger {
        tab.finger_down("Lay house", 10, 15)
      } else {
        tab.point_at("Lay house", 10, 15)
        tab.pointer_down()
      }

      wait(first_rest)
      if wander != :nowhere { slide(tab, is_finger, wander.target, wander.x) }
      if not wander.stays { slide(tab, is_finger, "Lay house", 10.0) }
      wait(last_rest)
      if escapes { tab.press("escape") }
      if is_finger { tab.finger_up() } else { tab.pointer_up() }

      if wander.stays and not escapes { expect_one_house_laid(tab) }
      expect laid(tab) == before and tab.is_disabled("Undo") and tab.count(css(".carried")) == 0
    }
  }
}

type Interruption = swipe | wheel | call

test "a press lays nothing if the tray is scrolled or the touch is cut off, and the next is heard" {
  set_time_limit(120s)
  interruption = each(Interruption.all)
  tab = open_window(390, true)
  set_streets(tab, Board())
  top = tab.bounding_box("Lay hill").y
  match interruption {
    :swipe => {
      tab.finger_down("Lay hill", 20, 32)
      tab.finger_move(css(".words"), 20, 2)
      tab.finger_up()
    }
    :wheel => {
      tab.point_at("Lay hill", 20, 5)
      tab.pointer_down()
      tab.scroll_by(css(".words"), 0, 12)
      wait(1s)
      tab.pointer_up()
    }
    :call => {
      tab.finger_down("Lay hill", 20, 15)
      wait(1s)
      tab.cancel_touch()
    }
  }

  expect (tab.bounding_box("Lay hill").y < top - 5.0) == (interruption != :call)
  expect laid(tab) == "" and tab.is_disabled("Undo")
  wait(1s)
  tab.tap("Lay cat")
  expect laid(tab) == "cat"
}

test "two fingers on the tray lay a tile each, in the order that they're lifted" {
  tab = open_window(390, true)
  tab.finger_down("Lay cat", 20, 15)
  wait(each(0s, 1s))
  tab.finger_down("Lay tree", 20, 15, finger: 2)
  tab.finger_up(finger: 2)
  tab.finger_up()
  expect laid(tab).contains("giant duck tree cat duck in")
}
