import test_tabs { css }
import ../helpers { open_still_tab }

with test_tabs

test "in the Guide, the giant duck towers over its cottage" {
  tab = open_still_tab()
  tab.click("Guide")
  duck = tab.bounding_box(css(".examples li:nth-child(2) .a-duck"))
  expect duck.height > 1.5 * tab.bounding_box(css(".examples li:nth-child(2) .a-house")).height
}
