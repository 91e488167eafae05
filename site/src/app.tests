import json
import test_tabs { css, open_tab }
import ./helpers { built_on, holds, open_window, set_streets, space, write }
import ./puzzles/catalog { Puzzle }
import ./town/samples { board_of, solution }

with test_tabs

test "a mansion for a duck becomes a giant duck and a cottage" {
  tab = open_tab("/")
  tab.click("Lay house")
  expect built_on(tab, "Comma Street") == ["a mansion for a duck"]
  expect tab.count(css(".scene .a-house .sign .a-duck")) == 1 and tab.count(css(".fence")) == 1
  tab.click("Comma Street 8, house")
  tab.click("Lay comma")
  expect built_on(tab, "Comma Street") == ["a cottage", "a giant duck"]
  expect tab.count(css(".scene .sign")) == 0 and tab.count(css(".fence")) == 2
}

test "the README's first visit runs as it's written" {
  tab = open_tab("/")
  expect tab.texts(css(".wish strong")) == ["A mansion for a duck"]
  tab.click("Lay house")
  expect tab.texts(css(".reader p")) == ["a mansion for a duck"]
  expect tab.is_visible("Visit Mrs. Mallard")
  expect tab.texts(css(".wish strong")) == ["A huge duck beside a house"]

  for label in ["Comma Street 8, house", "Lay comma", "Brackets"] { tab.click(label) }
  expect tab.texts(css(".reader p")) == ["a giant duck · a cottage"]
  expect tab.is_visible("Visit Otto") and not tab.is_visible("Visit Mrs. Mallard")
  expect tab.texts(css(".reader code")) == ["[giant duck] , [house]"]

  write(tab, "Question Quay", 1, "giant duck house")
  expect tab.texts(css(".wishes h2")) == ["2 of 16 at home"]
}

test "a word on a crossing is built by both of its streets" {
  tab = open_tab("/")
  expect built_on(tab, "High Street") == ["a cat on a red cottage", "a giant tree", "a tree"]
  expect built_on(tab, "Linking Lane") == ["a cottage on a hill"]
  expect tab.count(css(".scene .a-house.paint-red")) == 1
}

test "a word on a crossing is faded only once neither of its streets has a use for it" {
  tab = open_tab("/")
  set_streets(tab, board_of([(:high, 3, "red blue boat"), (:lane, 1, "tiny")]))
  expect built_on(tab, "High Street") == ["a purple boat"]
  expect built_on(tab, "Linking Lane").is_empty() and tab.texts(css(".idle")) == ["tiny"]
  for label in ["High Street 6, boat", "Remove boat"] { tab.click(label) }
  expect tab.texts(css(".idle")) == ["tiny", "red", "blue"]
}

test "moves are removed, undone and redone, by buttons or keys" {
  tab = open_tab("/")
  expect tab.is_disabled("Undo")
  tab.click("Remove duck")
  expect built_on(tab, "Comma Street").is_empty() and tab.texts(css(".idle")) == ["giant"]
  tab.click("Undo")
  expect built_on(tab, "Comma Street") == ["a giant duck"]
  tab.click("Redo")
  tab.press("ctrl+z")
  for key in ["left", "left", "backspace"] { tab.press(key) }
  expect built_on(tab, "Comma Street") == ["a duck"]
  expect tab.is_disabled("Redo") and tab.is_disabled("Remove")
  for key in ["right", "delete", "/"] { tab.press(key) }
  expect built_on(tab, "Comma Street").is_empty() and tab.is_focused("Type words")
  expect tab.value("Type words") == ""
}

test "typed words are all laid, or else are kept for correcting" {
  tab = open_tab("/")
  write(tab, "Adjective Alley", 4, "red herring")
  expect tab.has_text(css(".toasts"), "no tile for “herring”")
    and tab.value("Type words") == "red herring"
  write(tab, "Adjective Alley", 4, "cat ".repeat(14))
  expect tab.has_text(css(".toasts"), "no room for that on Adjective Alley")
    and tab.is_disabled("Undo")
  write(tab, "Adjective Alley", 4, "A red cat")
  expect built_on(tab, "Adjective Alley") == ["a red cat"] and tab.value("Type words") == ""
}

test "the reader follows the cursor, and shows brackets on request" {
  tab = open_tab("/")
  tab.click("Lay house")
  expect tab.texts(css(".reader p")) == ["a mansion for a duck"] and tab.count(css(".bracket")) == 0
  tab.click("Brackets")
  expect tab.texts(css(".reader code")) == ["[giant [duck house]]"]
  expect tab.attribute(css(".bracket[transform='translate(360 396)']"), "d")
    == "M5 44 v13 h206 v-13"
  expect tab.attribute(css(".bracket[transform='translate(432 396)']"), "d") == "M5 44 v7 h134 v-7"

  tab.click(space("Comma Street", 7))
  tab.click("Lay comma")
  expect tab.texts(css(".reader code")) == ["(giant) , [duck house]"]
  expect tab.texts(css(".reader p")) == ["a cottage for a duck “giant” needs a noun after it."]
  tab.press("b")
  expect tab.count(css(".reader code")) == 0
  tab.click(space("Comma Street", 1))
  expect tab.is_visible("Nothing here yet. Choose a tile.")
}

test "aimless clicking and typing breaks nothing" {
  set_time_limit(120s)
  open_tab("/").run_random_steps(60)
}

test "the masthead fits any screen, with Puzzles beside Wonders, even when the counts are long" {
  set_time_limit(120s)
  width = each(320, 390, 1280)
  tab = open_window(width, each(true, false))
  set_streets(tab, board_of(solution))
  tab.store(:local, "puzzles", json.fill(`{"runs": [], "solved": ?}`, Puzzle.all))
  expect tab.is_visible("Puzzles 20/20")
  expect not tab.overflows_horizontally(css("html, .masthead, .masthead button"))

  masthead = tab.bounding_box(css(".masthead"))
  parts = tab.bounding_boxes(css(".masthead :is(h1, button)"))
  expect masthead.x + masthead.width <= F64(width) and parts.all(part => holds(masthead, part))
  expect parts.size == 4 and parts[2].y == parts[3].y
}
