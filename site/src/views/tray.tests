import test_tabs { BrowserTab, css }
import ../helpers { holds, open_still_tab, set_streets }
import ../town/board { Board }

with test_tabs

fn expect_whole_label(tab: BrowserTab) {
  expect not tab.overflows_horizontally(css(".remove span, .tools, html"))
  expect holds(tab.bounding_box(css(".remove")), tab.bounding_box(css(".remove span")))
}

test "Remove's label is whole after an exclamation mark" {
  tab = open_still_tab()
  set_streets(tab, Board())
  tab.click("Lay exclamation mark")
  expect_whole_label(tab)
}
