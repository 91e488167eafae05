import json
import test_tabs { BrowserTab, css, open_tab }
import ./helpers { labels, laid, open_puzzle, open_still_tab, open_with_saves, solve, ticks }
import ./town/board { Run }

with test_tabs

fn town_shown(tab: BrowserTab) -> List<List<Text>> {
  [
    labels(tab, ".space:has(.laid)"),
    labels(tab, ".residents > g"),
    tab.texts(css(".tray .tile")),
    tab.texts(css(".wishes li")),
  ]
}

test "the town and each puzzle have their own Undo, and neither it nor New town unsolves one" {
  set_time_limit(120s)
  tab = open_still_tab()
  tab.click("Lay house")
  (town, stored) = (town_shown(tab), tab.stored(:local, "town"))
  open_puzzle(tab, 1)
  expect tab.is_disabled("Undo")
  solve(tab, :mansion)
  for label in ["Next puzzle", "Lay comma"] { tab.click(label) }

  open_puzzle(tab, 1)
  tab.click("Undo")
  expect laid(tab) == "giant duck house" and ticks(tab) == "no no"
  expect tab.is_visible("Puzzles 1/20") and tab.is_disabled("Undo")

  tab.click("Back to town")
  expect town_shown(tab) == town and tab.stored(:local, "town") == stored
  expect tab.is_visible("1 of 16 at home") and tab.is_visible("Wonders 1/16")
  expect tab.is_disabled("Redo")
  tab.click("Undo")
  expect tab.is_visible("Comma Street 8, empty") and tab.is_disabled("Undo")

  open_puzzle(tab, 1)
  tab.press("ctrl+shift+z")
  expect laid(tab) == "giant duck , house"

  for label in ["Undo", "Back to town", "Guide", "New town", "Start over"] { tab.click(label) }
  open_puzzle(tab, 1)
  tab.reload()
  expect tab.is_visible("0 of 16 at home") and tab.is_visible("Puzzles 1/20")
  open_puzzle(tab, 2)
  expect laid(tab) == ", cat on dog house on hill" and tab.is_visible("Marks left: 0")
}

test "two tabs each solve a puzzle, and both count, while the town knows nothing of it" {
  (tab, other) = (open_tab("/"), open_tab("/"))
  open_puzzle(tab, 1)
  open_puzzle(other, 2)
  solve(tab, :mansion)
  solve(other, :neighbors)
  for either in [tab, other] {
    expect either.is_visible("Puzzles 2/20") and not either.is_disabled("Undo")
    either.reload()
    expect either.is_visible("Puzzles 2/20") and either.is_visible("Wonders 0/16")
    expect either.texts(css(".wish header")) == ["Mrs. Mallard"]
  }
}

test "Undo leaves alone what another tab has done to the same puzzle" {
  (tab, other) = (open_tab("/"), open_tab("/"))
  for either in [tab, other] {
    open_puzzle(either, 4)
    either.press_in("Lay comma", "enter")
  }

  expect laid(tab) == ", , cat dog in boat whale" and tab.is_disabled("Undo")
}

test "a tab that slept while a puzzle was solved refuses a move in that one, and loses nothing" {
  number = each(1, 2)
  tab = open_tab("/")
  open_puzzle(tab, number)
  tab.press_in("Lay full stop", "enter")
  var newest = json.decode<Progress>(tab.stored(:local, "puzzles") else "")
  newest.record(Attempt(:mansion, saved: Run { start: 5, tiles: Puzzle.mansion.card().answer }))
  tab.store(:local, "puzzles", json.encode(newest), is_heard: false)

  tab.click(each("Undo", "Remove full stop"))
  expect tab.has_text(css("body"), "changed in another tab") == (number == 1)
  expect laid(tab) == if number == 1 { "giant duck , house" } else { "cat on dog house on hill" }
  tab.reload()
  open_puzzle(tab, 1)
  expect laid(tab) == "giant duck , house" and tab.is_visible("Puzzles 1/20")
}

test "a town that was saved before there were puzzles opens as it was" {
  words = `{"adjective":"giant"},{"noun":"duck"},{"noun":"house"}`
  text = `{"board":{"cells":[`
    + "null,".repeat(140)
    + words
    + ",null".repeat(82)
    + `]},"stays":[{"home":{"street":"comma","at":7},"has_settled":true},{"has_settled":false}],`
    + `"wonders":["mansion"],"has_all_tiles":false}`
  tab = open_with_saves([("town", text)])
  expect laid(tab) == "giant duck house" and tab.is_visible("1 of 16 at home")
  expect tab.is_visible("Wonders 1/16") and tab.is_visible("Puzzles 0/20")
  expect tab.count(css(".loss, .toast")) == 0 and tab.stored(:local, "town") == text
}

const unread_message = "Your saved puzzles couldn't be read, so they start afresh."

test "puzzles that can't be read are reported before they're written over" {
  tab = open_tab("/")
  open_puzzle(tab, 1)
  is_heard = each(true, false)
  tab.store(:local, "puzzles", "not puzzles", is_heard: is_heard)
  if not is_heard { tab.press_in("Lay comma", "enter") }
  expect tab.is_visible(unread_message) and tab.stored(:local, "puzzles") == "not puzzles"

  solve(tab, :mansion)
  expect not tab.is_visible(unread_message)
    and tab.stored(:local, "puzzles.unread") == "not puzzles"
}

test "a puzzle that's solved with no room to save it is saved once there's room" {
  tab = open_tab("/")
  open_puzzle(tab, 4)
  tab.set_storage_full(true)
  solve(tab, :party)
  expect tab.is_visible("Puzzles 1/20")
  tab.set_storage_full(false)
  tab.click("Undo")
  tab.reload()
  expect tab.is_visible("Puzzles 1/20")
}

test "the two notices about saves are dismissed apart, and a puzzle's save leaves the town's alone" {
  towns = "Your saved town couldn't be read, so this is a new one."
  tab = open_with_saves([("town", "not a town"), ("puzzles", "not puzzles")])
  expect tab.texts(css(".loss p")) == [towns, unread_message]
  tab.click(css(".loss:last-child button"))
  expect tab.texts(css(".loss p")) == [towns]

  open_puzzle(tab, 1)
  solve(tab, :mansion)
  expect tab.texts(css(".loss p")) == [towns] and tab.stored(:local, "town") == "not a town"
  expect tab.stored(:local, "puzzles.unread") == "not puzzles"
  expect tab.stored(:local, "town.unread") is none
}

test "a tab that has the puzzles open keeps them when their save goes bad, and shows no notice" {
  tab = open_tab("/")
  open_puzzle(tab, 1)
  solve(tab, :mansion)
  tab.store(:local, "puzzles", "not puzzles", is_heard: each(true, false))
  expect tab.count(css(".loss")) == 0
  open_puzzle(tab, 2)
  tab.press_in("Lay comma", "enter")
  expect tab.count(css(".loss")) == 0
  tab.reload()
  expect tab.is_visible("Puzzles 1/20") and tab.count(css(".loss")) == 0
  expect tab.stored(:local, "puzzles.unread") == "not puzzles"
}
