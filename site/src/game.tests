import json
import test_tabs { css, open_tab }
import ./helpers { built_on, write }
import ./town/samples { board_of, solution }

with test_tabs

test "the town outlasts a reload, and Undo leaves another tab's work alone" {
  tab = open_tab("/")
  tab.click("Lay house")
  other = open_tab("/")
  write(other, "Adjective Alley", 4, "cat")
  expect built_on(tab, "Adjective Alley") == ["a cat"] and tab.is_disabled("Undo")
  tab.reload()
  expect tab.texts(css(".housed small")) == ["Mrs. Mallard, Comma Street"]
}

test "a tab that slept while the town was finished in another doesn't save over it" {
  tab = open_tab("/")
  tab.store(:local, "town", json.encode(Town().rebuilt(board_of(solution))), is_heard: false)
  tab.click("Lay house")
  tab.reload()
  expect tab.texts(css(".wishes h2")) == ["16 of 16 at home"]
}

test "the game goes on if its save can't be read, or can't be written" {
  tab = open_tab("/")
  tab.store(:local, "town", `{"board": {"cells": []}, "stays": []}`)
  tab.reload()
  expect built_on(tab, "Comma Street") == ["a giant duck"]
  tab.set_storage_full(true)
  tab.click("Lay house")
  expect built_on(tab, "Comma Street") == ["a mansion for a duck"]
}

test "a wonder is counted once, and stays in the album after it's gone" {
  tab = open_tab("/")
  expect tab.is_visible("Wonders 0/16")
  write(tab, "Comma Street", 8, "house, giant cat, giant cat")
  expect tab.has_text(css(".toasts"), "New in Wonders: mansion, lion.")
  tab.click("Undo")
  tab.click("Wonders 2/16")
  expect tab.texts(css(".album .found small")) == ["giant house", "giant cat"]
}

test "clearing the streets can be undone, and a new town has to be confirmed" {
  tab = open_tab("/")
  for label in ["Lay house", "Guide", "Clear the streets"] { tab.click(label) }
  expect tab.count(css(".scene")) == 0 and tab.is_visible("0 of 16 at home")
  for label in ["Undo", "Guide", "New town", "Cancel", "Close"] { tab.click(label) }
  expect tab.is_visible("1 of 16 at home")
  for label in ["Guide", "New town", "Start over"] { tab.click(label) }
  expect built_on(tab, "Comma Street") == ["a giant duck"]
  expect tab.is_visible("Wonders 0/16") and tab.is_disabled("Redo")
}

test "Undo takes back a home, but not the resident who came next, or their tiles" {
  tab = open_tab("/")
  expect not tab.is_visible("Lay beside")
  for label in ["Lay house", "Undo"] { tab.click(label) }
  expect tab.texts(css(".wish header")) == ["Mrs. Mallard", "Otto"]
  expect tab.texts(css(".wishes h2")) == ["0 of 16 at home"] and tab.is_visible("Lay beside")
}
