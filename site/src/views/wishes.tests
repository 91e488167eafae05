import test_tabs { css, open_tab }
import ../helpers { labels, space, take_every_tile, write }
import ../town/samples { solution }

with test_tabs

test "the first two residents' lessons work as they say" {
  tab = open_tab("/")
  expect tab.texts(css(".wish strong")) == ["A mansion for a duck"]
  tab.click("Lay house")
  expect tab.has_text(css(".toasts"), "Mrs. Mallard has settled on Comma Street!")
  expect labels(tab, ".residents > g") == ["Mrs. Mallard, by a mansion for a duck"]

  tab.click("Comma Street 8, house")
  tab.click("Lay comma")
  expect tab.has_text(css(".toasts"), "Mrs. Mallard has moved out. Otto has settled")
  expect labels(tab, ".residents > g") == ["Otto, by a giant duck"]
  expect tab.texts(css(".housed small")) == ["Otto, Comma Street"]
  expect tab.texts(css(".wishes h2")) == ["1 of 16 at home"]
  expect tab.texts(css(".wish header"))
    == ["Mrs. Mallard", "Captain Rosa", "Firefighter Flo", "Queen Ampersand"]
  expect tab.count(css(".moved-out")) == 1
  expect tab.texts(css(".tile.new")) == ["tower", "bridge", "boat", "tiny", "under"]
}

test "a wish is granted in other words than its hint's, once its tiles have come" {
  tab = open_tab("/")
  write(tab, "Question Quay", 1, "bridge over red boat")
  expect tab.has_text(css(".toasts"), "Nobody has brought “bridge”")
    and not tab.is_visible("Lay bridge")
  write(tab, "Comma Street", 8, "house, giant duck")
  expect tab.is_visible("Lay bridge")
  tab.click("Hint for Captain Rosa")
  expect tab.texts(css(".wish p b")) == ["red boat under bridge"]

  write(tab, "Question Quay", 1, "bridge over red, boat")
  expect tab.texts(css(".wishes h2")) == ["2 of 16 at home"]
  tab.click(space("Question Quay", 4))
  tab.click("Remove comma")
  expect tab.texts(css(".wishes h2")) == ["3 of 16 at home"]
  tab.click("Visit Otto")
  expect labels(tab, ".scene.current") == ["a giant duck, on Comma Street"]
  expect tab.texts(css(".reader p")) == ["a mansion for a duck · a giant duck"]
}

test "the town celebrates for as long as everyone is at home" {
  tab = open_tab("/")
  take_every_tile(tab, clears_streets: true)
  for (street, at, text) in solution { write(tab, street.title, at + 1, text) }
  expect tab.is_visible("16 of 16 at home") and tab.is_visible("Happily ever after.")
  expect tab.count(css(".resident")) == 16 and tab.count(css(".bunting")) == 1
  tab.click("Remove cloud")
  expect tab.texts(css(".wish header")) == ["Fern"] and not tab.is_visible("Happily ever after.")
}
