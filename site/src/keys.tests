import random
import test_tabs { css, open_tab }
import ./helpers { space }

with test_tabs

test "Enter or Space picks the space that the cursor is on, even after Backspace has moved it" {
  tab = open_tab("/")
  tab.click(space("Comma Street", 8))
  for key in ["backspace", "backspace", each("enter", "space"), "left"] { tab.press(key) }
  expect tab.is_focused(space("Comma Street", 5))
  tab.press(each("enter", "space"))
  expect tab.texts(css(".reader small")) == ["Linking Lane"]
}

test "after any keys on the map, the focus is where the cursor is" {
  map_keys = [
    "left", "right", "up", "down", "backspace", "delete", "enter", "ctrl+z", "ctrl+shift+z",
  ]
  tab = open_tab("/")
  tab.click(space("High Street", 8))
  var rng = random.new(1)
  for _ in 0..80 {
    tab.press(map_keys[rng.below(map_keys.size)])
    expect tab.attribute(css(".space:focus"), "transform")
      == tab.attribute(css(".cursor"), "transform")
  }
}

test "a move that's made off the map leaves the focus where it is" {
  tab = open_tab("/")
  tab.press_in("Lay house", "enter")
  tab.press("backspace")
  expect tab.is_focused("Lay house") and tab.is_visible("Remove duck")
}
