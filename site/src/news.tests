import test_tabs { BrowserTab, css, open_tab, wait }
import ./helpers { open_puzzle, open_still_tab, write }

with test_tabs

// The page shows just this message, and none at all once that's closed.
fn expect_last_message(tab: BrowserTab, text: Str) {
  expect tab.count(css(".toast", showing: text)) == 1
  tab.click("Dismiss")
  for _ in 0..3 {
    expect tab.texts(css(".toast")).is_empty()
    wait(3s)
  }
}

test "closing “has moved out” doesn't bring back “has settled”" {
  tab = open_tab("/")
  tab.click("Lay house")
  wait(1s)
  tab.click("Undo")
  expect_last_message(tab, "Mrs. Mallard has moved out.")
  expect tab.is_visible("0 of 16 at home")
}

test "closing “has settled” after Redo doesn't bring back “has moved out”, which can come again" {
  tab = open_tab("/")
  for label in ["Lay house", "Undo", "Redo"] {
    wait(1s)
    tab.click(label)
  }

  expect_last_message(tab, "Mrs. Mallard has settled on Comma Street!")
  expect tab.is_visible("1 of 16 at home")
  tab.click("Undo")
  expect_last_message(tab, "Mrs. Mallard has moved out.")
}

// Something to type, in town or in the first puzzle, and what the page says to it.
table Cause   | is_in_puzzle: Bool | words: Str | message: Str {
  settling    | false              | "house"    | "has settled"
  no_tile     | false              | "herring"  | "no tile for “herring”"
  not_brought | false              | "moon"     | "Nobody has brought"
  no_room     | false              | "cat cat cat cat cat cat cat cat cat cat cat cat cat cat" | "no room"
  refusal     | true               | "cat"      | "Only marks"
  solving     | true               | ","        | "Solved!"
}

fn bring_about(tab: BrowserTab, cause: Cause) {
  if cause.is_in_puzzle {
    open_puzzle(tab, 1)
  } else if tab.is_visible("Back to town") {
    tab.click("Back to town")
  }

  write(tab, "Comma Street", 8, cause.words)
}

test "whichever message replaces another, the first is gone for good" {
  set_time_limit(240s)
  (first, second) = (each(Cause.all), each(Cause.all))
  if first == second { return }
  tab = open_still_tab()
  tab.set_frame_rate(4)
  for cause in [first, second] { bring_about(tab, cause) }
  expect_last_message(tab, second.message)
}

test "a message goes by itself, five seconds after it came and not after the one that it replaced" {
  tab = open_tab("/")
  for label in ["Lay house", "Undo"] {
    tab.click(label)
    wait(4s)
  }

  expect tab.texts(css(".toast")) == ["Mrs. Mallard has moved out. ×"]
  wait(2s)
  expect tab.texts(css(".toast")).is_empty()
}

test "a message that comes twice shows once, with nothing to press but its ×" {
  tab = open_tab("/")
  tab.type("Type words", "herring")
  for _ in 0..2 { tab.press("enter") }
  expect tab.texts(css(".toast :is(button, kbd)")) == ["×"]
  expect_last_message(tab, "no tile for “herring”")
}
