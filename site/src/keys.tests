import test_tabs { css, open_tab }
import ./helpers { space }

with test_tabs

test "Enter or Space picks the space that the cursor is on, even after Backspace has moved it" {
  tab = open_tab("/")
  tab.click(space("Comma Street", 8))
  for key in ["backspace", "backspace", each("enter", "space"), "left"] { tab.press(key) }
  expect tab.is_focused(space("Comma Street", 5))
  tab.press(each("enter", "space"))
  expect tab.texts(css(".reader small")) == ["Linking Lane"]
}
