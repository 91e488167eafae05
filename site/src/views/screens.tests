// What has to be in the window of an upright screen, without scrolling.
import test_tabs { css }
import ../helpers { holds, laid, open_puzzle, open_screen, set_streets, solve, take_every_tile }
import ../puzzles/catalog { Puzzle }
import ../town/samples { board_of, solution }

with test_tabs

// Two of these lie either side of the height at which the tray is cut down.
const upright = [
  (320, 568), (360, 640), (375, 667), (320, 719), (320, 720), (567, 568), (768, 1024),
]

test "on any upright screen the town's marks are whole, however far its words are scrolled" {
  set_time_limit(120s)
  (width, height) = each(upright)
  screen = open_screen(width, height)
  tab = screen.tab
  screen.expect_marks_in_sight(2)
  take_every_tile(tab)
  screen.expect_marks_in_sight(4)

  tab.scroll_by("Lay house", 0, 1000)
  tab.tap("Lay and")
  expect laid(tab).contains("giant duck and")
  screen.expect_marks_in_sight(4)
  set_streets(tab, board_of(solution))
  screen.expect_marks_in_sight(4)
}

test "every puzzle's marks are whole from 320 by 568, and its lines and cursor from 360 by 640" {
  set_time_limit(480s)
  (width, height) = each((320, 568), (360, 640), (375, 667), (360, 720))
  screen = open_screen(width, height)
  open_puzzle(screen.tab, 1)
  for puzzle in Puzzle.all {
    for stage in ["bare", "hinted", "solved"] {
      if stage == "hinted" { screen.tab.press_in("Hint", "enter") }
      if stage == "solved" { solve(screen.tab, puzzle) }
      screen.expect_marks_in_sight(4, is_puzzle: true)
      if height < 640 { continue }
      screen.expect_whole(".visitor li", puzzle.card().lines.size, ".sidebar, .visitor")
      screen.expect_whole(".space[tabindex='0']", 1, ".zoomable-frame")
    }

    if puzzle.number() < 20 { screen.tab.tap("Next puzzle") }
  }
}

test "the marks stay whole even with both notices about saves, brackets and a hint" {
  set_time_limit(120s)
  (width, height) = each(upright)
  screen = open_screen(width, height)
  tab = screen.tab
  for key in ["town", "puzzles"] { tab.store(:local, key, "unreadable") }
  tab.reload()
  tab.click("Brackets")
  expect tab.count(css(".loss")) == 2
  screen.expect_marks_in_sight(2)

  open_puzzle(tab, 20)
  tab.click("Hint")
  screen.expect_marks_in_sight(4, is_puzzle: true)
  expect holds(tab.bounding_box(css(".sidebar")), tab.bounding_box(css(".answer")))
}
