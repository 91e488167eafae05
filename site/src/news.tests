import test_tabs { BrowserTab, css, open_tab, wait }

with test_tabs

// The page shows just this message, and none at all once that's closed.
fn expect_last_message(tab: BrowserTab, text: Str) {
  expect tab.count(css(".toast", showing: text)) == 1
  tab.click("Dismiss")
  for _ in 0..3 {
    expect tab.texts(css(".toast")).is_empty()
    wait(3s)
  }
}

test "closing “has moved out” doesn't bring back “has settled”" {
  tab = open_tab("/")
  tab.click("Lay house")
  wait(1s)
  tab.click("Undo")
  expect_last_message(tab, "Mrs. Mallard has moved out.")
  expect tab.is_visible("0 of 16 at home")
}

test "nor is it the other way round after Redo, and the same news can come again" {
  tab = open_tab("/")
  for label in ["Lay house", "Undo", "Redo"] {
    wait(1s)
    tab.click(label)
  }

  expect_last_message(tab, "Mrs. Mallard has settled on Comma Street!")
  expect tab.is_visible("1 of 16 at home")
  tab.click("Undo")
  expect_last_message(tab, "Mrs. Mallard has moved out.")
}
