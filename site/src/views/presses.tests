import test_tabs { BrowserTab, css, wait }
import ../helpers { built_on, laid, open_puzzle, open_still_tab, open_window, set_streets }
import ../town/board { Board }

with test_tabs

fn expect_one_house_laid(tab: BrowserTab) {
  expect built_on(tab, "Comma Street") == ["a mansion for a duck"]
  expect laid(tab).contains("giant duck house duck in") and tab.is_visible("1 of 16 at home")
  tab.press("ctrl+z")
  expect built_on(tab, "Comma Street") == ["a giant duck"] and tab.is_disabled("Undo")
}

test "a finger that rests on a tray tile lays it" {
  tab = open_window(390, true)
  tab.finger_down("Lay house", 20, 15)
  wait(each(350ms, 2s))
  tab.finger_up()
  expect_one_house_laid(tab)
}

test "a click that slips within a tray tile lays it" {
  tab = open_still_tab()
  tab.point_at("Lay house", 20, 15)
  tab.pointer_down()
  tab.point_at("Lay house", 27, 15)
  tab.pointer_up()
  expect_one_house_laid(tab)
}

test "after a click that slips, Enter and Space on the tray each lay a tile" {
  tab = open_still_tab()
  tab.point_at("Lay house", 20, 15)
  tab.pointer_down()
  tab.point_at("Lay house", 27, 15)
  tab.pointer_up()
  tab.press_in("Lay on", "enter")
  tab.press_in("Lay hill", "space")
  expect built_on(tab, "Comma Street") == ["a mansion for a duck on a hill"]
}

test "a finger that rests on a puzzle's mark lays it" {
  tab = open_window(390, true)
  open_puzzle(tab, 1)
  wait(1s)
  tab.finger_down("Lay comma", 20, 15)
  wait(1s)
  tab.finger_up()
  expect laid(tab) == ", giant duck house" and tab.is_visible("Marks left: 0")
}

// Where a press on the tray's “house” goes before it's back there, and whether that's on the tile.
table Wander | target: Str | x: F64 | stays: Bool {
  nowhere    | "Lay house" | 10.0   | true
  slip       | "Lay house" | 17.0   | true
  far_side   | "Lay house" | 50.0   | true
  neighbor   | "Lay tree"  | 10.0   | false
  zoom       | "Zoom in"   | 10.0   | false
}

fn slide(tab: BrowserTab, is_finger: Bool, target: Str, x: F64) {
  if is_finger { tab.finger_move(target, x, 15) } else { tab.point_at(target, x, 15) }
}

test "any press lays its tile once if it stays on it, and nothing if it leaves or Escape comes first" {
  set_time_limit(240s)
  (is_finger, escapes) = (each(true, false), each(false, true))
  tab = open_window(390, is_finger)
  tab.press_in("Lay house", "enter")  // The tray grows with the first house, and not after that.
  expect_one_house_laid(tab)

  before = laid(tab)
  for wander in Wander.all {
    for (first_rest, last_rest) in [(0s, 0s), (350ms, 0s), (0s, 2s)] {
      if is_finger {
        tab.finger_down("Lay house", 10, 15)
      } else {
        tab.point_at("Lay house", 10, 15)
        tab.pointer_down()
      }

      wait(first_rest)
      if wander != :nowhere { slide(tab, is_finger, wander.target, wander.x) }
      if not wander.stays { slide(tab, is_finger, "Lay house", 10.0) }
      wait(last_rest)
      if escapes { tab.press("escape") }
      if is_finger { tab.finger_up() } else { tab.pointer_up() }

      if wander.stays and not escapes { expect_one_house_laid(tab) }
      expect laid(tab) == before and tab.is_disabled("Undo") and tab.count(css(".carried")) == 0
    }
  }
}

type Interruption = swipe | wheel | call

test "a press lays nothing if the tray is scrolled or the touch is cut off, and the next is heard" {
  set_time_limit(120s)
  interruption = each(Interruption.all)
  tab = open_window(390, true)
  set_streets(tab, Board())
  top = tab.bounding_box("Lay hill").y
  match interruption {
    :swipe => {
      tab.finger_down("Lay hill", 20, 32)
      tab.finger_move(css(".words"), 20, 2)
      tab.finger_up()
    }
    :wheel => {
      tab.point_at("Lay hill", 20, 5)
      tab.pointer_down()
      tab.scroll_by(css(".words"), 0, 12)
      wait(1s)
      tab.pointer_up()
    }
    :call => {
      tab.finger_down("Lay hill", 20, 15)
      wait(1s)
      tab.cancel_touch()
    }
  }

  expect (tab.bounding_box("Lay hill").y < top - 5.0) == (interruption != :call)
  expect laid(tab) == "" and tab.is_disabled("Undo")
  wait(1s)
  tab.tap("Lay cat")
  expect laid(tab) == "cat"
}

test "two fingers on the tray lay a tile each, in the order that they're lifted" {
  tab = open_window(390, true)
  tab.finger_down("Lay cat", 20, 15)
  wait(each(0s, 1s))
  tab.finger_down("Lay tree", 20, 15, finger: 2)
  tab.finger_up(finger: 2)
  tab.finger_up()
  expect laid(tab).contains("giant duck tree cat duck in")
}
