import test_tabs { BrowserTab, css }
import ../helpers { open_still_tab, write }

with test_tabs

fn expect_brackets_on_map(tab: BrowserTab, pairs: Int) {
  (frame, brackets) = (tab.bounding_box(css(".map")), tab.bounding_boxes(css(".bracket")))
  expect brackets.size == pairs
  for bracket in brackets {
    expect frame.x <= bracket.x and bracket.x + bracket.width <= frame.x + frame.width
    expect frame.y <= bracket.y and bracket.y + bracket.height <= frame.y + frame.height
  }
}

test "a long phrase's brackets aren't cut off below Question Quay" {
  tab = open_still_tab()
  for label in ["Guide", "Give me every tile now", "Close"] { tab.click(label) }
  write(tab, "Question Quay", 1, "red cat duck house on hill in pond over tree on")
  tab.click("Brackets")
  expect_brackets_on_map(tab, 8)
}
