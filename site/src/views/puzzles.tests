import test_tabs { BrowserTab, css, open_tab }
import ../helpers {
  building_box, built_on, carry, holds, labels, laid, open_puzzle, open_screen, open_still_tab,
  solve, space, ticks, write,
}

with test_tabs

test "a full stop only half pleases the first visitor, and a comma brings him" {
  tab = open_still_tab()
  open_puzzle(tab, 1)
  expect built_on(tab, "Comma Street") == ["a mansion for a duck"] and ticks(tab) == "no no"
  expect tab.texts(css(".visitor li p"))
    == ["Wants a giant duck beside a house", "Objects to a house for a duck"]

  write(tab, "Comma Street", 8, ".")
  expect laid(tab) == "giant duck . house" and ticks(tab) == "no yes"
  expect tab.is_visible("Marks left: 0") and tab.count(css(".resident")) == 0

  // The two lines' icons differ in shape, and not just in color.
  expect tab.attribute(css(".met path"), "d")
    != tab.attribute(css(".visitor li:not(.met) path"), "d")

  for label in ["Remove full stop", "Lay comma", "Brackets"] { tab.click(label) }
  expect ticks(tab) == "yes yes" and tab.is_visible("Puzzles 1/20")
  expect labels(tab, ".residents > g") == ["Sir Francis Drake, by a cottage"]
  expect building_box(tab, "a giant duck, on Comma Street").height
    > building_box(tab, "a cottage, on Comma Street").height
  expect tab.texts(css(".reader code")) == ["[giant duck] , [house]"]
  expect tab.count(css(".bracket")) == 2
}

test "any mark but a comma solves the second puzzle, though the town may not have it" {
  set_time_limit(120s)
  mark = each("full stop", "exclamation mark", "question mark")
  tab = open_tab("/")
  open_puzzle(tab, 2)
  expect ticks(tab) == "no yes yes"
  write(tab, "Comma Street", 8, ",")
  expect laid(tab) == "cat on dog , house on hill"
  expect ticks(tab) == "yes yes no" and tab.is_visible("Puzzles 0/20")
  for label in ["Remove comma", "Lay {mark}"] { tab.click(label) }
  expect ticks(tab) == "yes yes yes"
  tab.click("Puzzles 1/20")
  expect tab.texts(css(".puzzles li:has(.badge) b")) == ["2. Not in my back yard"]
}

test "a mark in the air previews the ticks, and solves nothing until it's let go" {
  tab = open_still_tab()
  open_puzzle(tab, 3)
  expect ticks(tab) == "no yes no"
  write(tab, "Comma Street", 7, ",")
  expect laid(tab) == "duck in pond , blue red boat under bridge" and ticks(tab) == "no yes yes"

  carry(tab, space("Comma Street", 7), space("Comma Street", 8))
  tab.press("escape")
  tab.pointer_up()
  expect ticks(tab) == "no yes yes" and tab.is_visible("Puzzles 0/20")

  carry(tab, space("Comma Street", 7), space("Comma Street", 8))
  expect laid(tab) == "duck in pond blue , red boat under bridge" and ticks(tab) == "yes yes yes"
  expect tab.is_visible("Puzzles 0/20") and tab.count(css(".resident")) == 0
  tab.pointer_up()
  expect tab.is_visible("Puzzles 1/20") and tab.count(css(".resident")) == 1
  expect tab.texts(css(".idle")) == ["blue"]
}

test "both colors that a comma cuts off are faded, though one is where the town has a crossing" {
  tab = open_still_tab()
  open_puzzle(tab, 9)
  for target in [space("Comma Street", 6), "Lay comma"] { tab.click(target) }
  expect laid(tab) == "red yellow , blue moon over mill pond"
  expect tab.texts(css(".idle")) == ["red", "yellow"]
  tab.click("Undo")
  expect tab.count(css(".idle")) == 0
}

test "just the links that marks cut off are faded in puzzles 13 and 16" {
  set_time_limit(120s)
  (puzzle, faded) = each((Puzzle.wedding, "under"), (Puzzle.circus, "on on"))
  tab = open_still_tab()
  open_puzzle(tab, puzzle.number())
  solve(tab, puzzle)
  expect tab.texts(css(".idle")).join(" ") == faded
  expect tab.texts(css(".space:has(.kind-mark) + .space .idle")).join(" ") == faded
}

fn expect_faded_as_bracketed(tab: BrowserTab) {
  for index, word in tab.texts(css(".reader code"))[0].words().list() {
    tile = ":nth-child({index + 1} of .space:has(.laid))"
    expect tab.count(css("{tile} > .idle")) == Int(word.has('('))
  }
}

test "in every puzzle, bare or solved, the faded words are those in parentheses" {
  set_time_limit(240s)
  tab = open_still_tab()
  open_puzzle(tab, 1)
  tab.click("Brackets")
  for puzzle in Puzzle.all {
    expect_faded_as_bracketed(tab)
    solve(tab, puzzle)
    expect_faded_as_bracketed(tab)
    if puzzle.number() < 20 { tab.click("Next puzzle") }
  }
}

test "all twenty are solved one after another, and the town is never written to" {
  set_time_limit(240s)
  tab = open_still_tab()
  open_puzzle(tab, 1)
  for puzzle in Puzzle.all {
    expect ticks(tab).contains("no") and tab.count(css(".resident")) == 0
    solve(tab, puzzle)
    expect not ticks(tab).contains("no") and tab.count(css(".resident")) == 1
    expect tab.is_visible("Puzzles {puzzle.number()}/20") and tab.is_visible("Marks left: 0")
    if puzzle.number() < 20 { tab.click("Next puzzle") }
  }

  expect not tab.is_visible("Next puzzle")
  tab.click("Back to town")
  expect tab.stored(:local, "town") is none and tab.is_visible("Wonders 0/16")
}

test "Hint draws an answer's buildings and fences, lays nothing, and closes for the next puzzle" {
  tab = open_tab("/")
  open_puzzle(tab, 4)
  expect tab.count(css(".answer")) == 0
  tab.click("Hint")
  expect labels(tab, ".answer") == ["One answer: a cat · a dog in a boat, having a party · a whale"]
  for part in [".a-cat", ".fence-comma", ".a-dog.mood-festive", ".fence-exclamation", ".a-whale"] {
    expect tab.count(css(".answer {part}")) == 1
  }

  expect tab.count(css(".answer text")) == 0
  expect laid(tab) == "cat dog in boat whale" and tab.is_visible("Puzzles 0/20")
  tab.click("Next puzzle")
  expect tab.count(css(".answer")) == 0
}

test "on a phone, every puzzle's marks, lines and first word are in sight" {
  set_time_limit(240s)
  screen = open_screen(each(320, 390), 800)
  tab = screen.tab
  open_puzzle(tab, 1)
  for puzzle in Puzzle.all {
    expect tab.texts(css(".whole-run")) == [laid(tab)]
    for shows_hint in [false, true] {
      if shows_hint { tab.press_in("Hint", "enter") }
      expect tab.is_visible(css(".answer")) == shows_hint
      expect tab.count(css(".tray .tile")) == 4
      screen.expect_marks_in_sight(4, is_puzzle: true)

      panel = tab.bounding_box(css(".puzzle"))
      lines = tab.bounding_boxes(css(".visitor li p"))
      expect lines.size == puzzle.card().lines.size and lines.all(line => holds(panel, line))
      expect holds(screen.window, panel)
      expect not tab.overflows_horizontally(css("html, .puzzle, .visitor li p"))

      word = tab.bounding_boxes(css(".laid"))[0]
      expect holds(tab.bounding_box(css(".map")), word)
      expect not tab.bounding_boxes(css(".whole-run, .answer")).any(cover => cover.overlaps(word))
    }

    if puzzle.number() < 20 { tab.tap("Next puzzle") }
  }
}
