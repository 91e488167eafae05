import test_tabs { BrowserTab, css, wait }
import ../helpers { holds, open_puzzle, open_screen, open_still_tab, open_window, set_streets }
import ../language/words { all_tiles }
import ../town/board { Board }
import ../town/samples { board_of }

with test_tabs

fn expect_whole_label(tab: BrowserTab) {
  expect not tab.overflows_horizontally(css(".remove span, .tools, .desk"))
  expect holds(tab.bounding_box(css(".remove")), tab.bounding_box(css(".remove span")))
}

test "Remove's label is whole after an exclamation mark" {
  tab = open_still_tab()
  set_streets(tab, Board())
  tab.click("Lay exclamation mark")
  expect_whole_label(tab)
}

test "Remove's label is whole for every tile, on any screen" {
  set_time_limit(120s)
  (width, has_touch) = each((1280, false), (390, true), (320, true))
  tab = open_window(width, has_touch)
  for tile in all_tiles {
    set_streets(tab, board_of([(:comma, 6, tile.face())]))
    expect tab.has_text(css(".remove"), tile.face()) or tab.has_text(css(".remove"), tile.title())
    expect tab.name_of(css(".remove")) == "Remove {tile.title()}"
    expect_whole_label(tab)
  }
}

test "on a phone with every tile, all four marks are in sight" {
  screen = open_screen(390, 800, has_touch: each(true, false))
  set_streets(screen.tab, Board())
  screen.expect_marks_in_sight(4)
}

test "the marks stay in sight on any screen, whichever tile has been scrolled to" {
  set_time_limit(120s)
  screen = open_screen(each(320, 390, 760, 1280), 800)
  tab = screen.tab
  screen.expect_marks_in_sight(2)
  set_streets(tab, Board())
  for word in ["house", "wonky", "and", "moon"] {
    wait(1s)  // Scrolling can put a tile where the last was, and a quick tap there is dropped.
    tab.tap("Lay {word}")
    expect tab.texts(css(".remove")) == ["Remove {word}"]
    screen.expect_marks_in_sight(4)
  }
}

test "on a short phone, the longest puzzle's marks and the town's are in the window" {
  screen = open_screen(360, 640)
  is_puzzle = each(true, false)
  if is_puzzle { open_puzzle(screen.tab, 20) } else { set_streets(screen.tab, Board()) }
  screen.expect_marks_in_sight(4, is_puzzle: is_puzzle)
}

test "the whole of “matching” is on its tile, in the tray and on the map, idle or not" {
  set_time_limit(120s)
  (width, has_touch) = each((1280, false), (320, true))
  tab = open_window(width, has_touch)
  set_streets(tab, board_of([(:comma, 5, "{each("red cat", "tiny cat")} matching dog")]))
  laid = ".space[aria-label$=matching]"
  expect holds(tab.bounding_box(css("{laid} .face")), tab.bounding_box(css("{laid} text")))
  expect not tab.overflows_horizontally(css(".tray .kind-adjective"))
}
