import test_tabs { css, open_tab }
import ../helpers { space, write }

with test_tabs

test "the cat is drawn on its house, which stands just behind its words" {
  tab = open_tab("/")
  tab.set_reduced_motion(true)
  cat = tab.bounding_box(css(".scene .a-cat"))
  house = tab.bounding_box(css(".scene .paint-red"))
  word = tab.bounding_box(space("High Street", 4))
  expect house.y < cat.y + cat.height < house.y + house.height / 3.0
  expect (house.y + house.height - word.y).abs() < word.height / 4.0
  expect (house.x + house.width / 2.0 - word.x).abs() < word.width / 4.0
}

test "the cursor rings the space that the next tile will fill" {
  tab = open_tab("/")
  tab.click("Lay house")
  expect tab.attribute(css(".cursor"), "transform") == "translate(576 396)"
  expect tab.attribute(space("Comma Street", 9), "transform") == "translate(576 396)"
}

test "each adjective and mark shows on its own thing, and not beyond a comma" {
  tab = open_tab("/")
  for label in ["Guide", "Give me every tile now", "Clear the streets"] { tab.click(label) }
  write(tab, "High Street", 1, "snowy dog, wonky cat, glowing mill, flying duck, yellow blue whale")
  write(tab, "Comma Street", 1, "teapot! moon?")
  for (look, owner) in [
    (".snowy", "dog"), (".wonky", "cat"), (":has(.halo)", "mill"), (":has(.flap)", "duck"),
    (".paint-green", "whale"), (":has(.balloon)", "teapot"), (".mood-ghostly", "moon"),
  ] {
    expect tab.count(css(".scene .figure{look}")) == 1
    expect tab.count(css(".scene .a-{owner}{look}")) == 1
  }
}
