import json
import test_tabs { css, open_tab, wait }
import ./helpers {
  built_on, carry, labels, open_still_tab, open_with_saves, space, store_town, take_every_tile,
  write,
}
import ./town/samples { board_of, solution }

with test_tabs

test "the town outlasts a reload, and Undo leaves another tab's work alone" {
  tab = open_tab("/")
  tab.click("Lay house")
  other = open_tab("/")
  write(other, "Adjective Alley", 4, "cat")
  expect built_on(tab, "Adjective Alley") == ["a cat"] and tab.is_disabled("Undo")
  tab.reload()
  expect tab.texts(css(".housed small")) == ["Mrs. Mallard, Comma Street"]
}

test "a tab that slept while the town was finished in another doesn't save over it" {
  tab = open_tab("/")
  store_town(tab, Town().rebuilt(board_of(solution)), is_heard: false)
  tab.click("Lay house")
  tab.reload()
  expect tab.texts(css(".wishes h2")) == ["16 of 16 at home"]
}

type Move = lay | write | remove | undo | redo | drop | drag | put_back | clear | take_every_tile

test "whatever is done in a tab that has fallen behind, it catches up and loses nothing" {
  set_time_limit(120s)
  move = each(Move.all)
  tab = open_still_tab()
  for label in ["Lay house", "Lay cat", "Undo"] { tab.click(label) }
  var newest = Town().rebuilt(board_of(solution))
  store_town(tab, newest, is_heard: false)

  match move {
    :lay => tab.click("Lay tree")
    :write => write(tab, "Comma Street", 1, "tree")
    :remove => tab.click("Remove house")
    :undo => tab.click("Undo")
    :redo => tab.click("Redo")
    :drop => carry(tab, "Lay tree", space("Comma Street", 1))
    :drag => carry(tab, space("Comma Street", 7), space("Comma Street", 1))
    :put_back => carry(tab, space("Comma Street", 7), "Lay cat")
    :clear => for label in ["Guide", "Clear the streets", "Clear"] { tab.click(label) }
    :take_every_tile => take_every_tile(tab)
  }

  if move is :drop | :drag | :put_back { tab.pointer_up() }

  newest.has_all_tiles = move == :take_every_tile
  expect json.decode<Town>(tab.stored(:local, "town") else "") == newest
  expect tab.texts(css(".wishes h2")) == ["16 of 16 at home"]
  expect tab.is_disabled("Undo") and tab.is_disabled("Redo")
  expect tab.has_text(css(".toasts"), "another tab") == (move != :take_every_tile)
  if move == :write { expect tab.value("Type words") == "tree" }
}

test "the game goes on if its save can't be read, or can't be written" {
  tab = open_tab("/")
  tab.store(:local, "town", `{"board": {"cells": []}, "stays": []}`)
  tab.reload()
  expect built_on(tab, "Comma Street") == ["a giant duck"]
  tab.set_storage_full(true)
  tab.click("Lay house")
  expect built_on(tab, "Comma Street") == ["a mansion for a duck"]
}

test "moves that can't be saved are kept, and are saved once there's room" {
  tab = open_tab("/")
  tab.click("Lay house")
  tab.set_storage_full(true)
  for label in ["Lay on", "Lay hill"] { tab.click(label) }
  expect tab.is_visible("Your changes couldn't be saved on this device.")
  tab.set_storage_full(false)
  tab.click("Lay comma")
  tab.reload()
  expect built_on(tab, "Comma Street") == ["a mansion for a duck on a hill"]
}

test "a wonder is counted once, and stays in the album after it's gone" {
  tab = open_tab("/")
  expect tab.is_visible("Wonders 0/16")
  write(tab, "Comma Street", 8, "house, giant cat, giant cat")
  expect tab.has_text(css(".toasts"), "New in Wonders: mansion, lion.")
  tab.click("Undo")
  tab.click("Wonders 2/16")
  expect tab.texts(css(".album .found small")) == ["giant house", "giant cat"]
}

test "clearing the streets can be undone, and a new town has to be confirmed" {
  tab = open_tab("/")
  for label in ["Lay house", "Guide", "Clear the streets", "Clear"] { tab.click(label) }
  expect tab.count(css(".scene")) == 0 and tab.is_visible("0 of 16 at home")
  for label in ["Undo", "Guide", "New town", "Cancel", "Close"] { tab.click(label) }
  expect tab.is_visible("1 of 16 at home")
  for label in ["Guide", "New town", "Start over"] { tab.click(label) }
  expect built_on(tab, "Comma Street") == ["a giant duck"]
  expect tab.is_visible("Wonders 0/16") and tab.is_disabled("Redo")
}

test "Undo takes back a home, but not the resident who came next, or their tiles" {
  tab = open_tab("/")
  expect not tab.is_visible("Lay beside")
  for label in ["Lay house", "Undo"] { tab.click(label) }
  expect tab.texts(css(".wish header")) == ["Mrs. Mallard", "Otto"]
  expect tab.texts(css(".wishes h2")) == ["0 of 16 at home"] and tab.is_visible("Lay beside")
}

const unread_message = "Your saved town couldn't be read, so this is a new one."

test "a save that can't be read is reported until the town is changed, and its text is kept" {
  tab = open_with_saves([("town", "not a town")])
  expect built_on(tab, "Comma Street") == ["a giant duck"] and tab.is_visible(unread_message)
  wait(1m)
  expect tab.is_visible(unread_message)

  tab.click("Lay house")
  expect not tab.is_visible(unread_message) and tab.stored(:local, "town.unread") == "not a town"
  expect tab.has_text(css(".toasts"), "Mrs. Mallard has settled")
  tab.reload()
  expect tab.texts(css(".housed small")) == ["Mrs. Mallard, Comma Street"]
  expect not tab.is_visible(unread_message)
  expect not open_tab("/", browser: "new").is_visible(unread_message)
}

type Meeting = reload | hear | lay | take_every_tile

test "however a new tab meets a save that it can't read, it says so before writing over it" {
  set_time_limit(120s)
  good = json.encode(Town())
  text = each("", "null", good[..good.size / 2], good.replace("duck", "dodo"))
  meeting = each(Meeting.all)
  tab = open_tab("/")
  tab.store(:local, "town", text, is_heard: meeting == :hear)
  match meeting {
    :reload => tab.reload()
    :hear => {}
    :lay => tab.press_in("Lay cat", "enter")
    :take_every_tile => take_every_tile(tab)
  }

  expect tab.is_visible(unread_message) and tab.stored(:local, "town") == text
  expect tab.is_disabled("Undo")
  tab.press_in("Lay tree", "enter")
  expect not tab.is_visible(unread_message) and tab.stored(:local, "town.unread") == text
}

test "the notice of an unreadable town outlasts whatever changes no town, until it's dismissed" {
  tab = open_with_saves([("town", "not a town")])
  for label in ["Brackets", "Guide", "New town", "Cancel", "Close"] { tab.click(label) }
  tab.press("left")
  tab.type("Type words", "herring")
  tab.press("enter")
  expect tab.is_visible(unread_message)
  tab.click("Dismiss this message")
  expect not tab.is_visible(unread_message) and tab.stored(:local, "town") == "not a town"
}

test "the notice of an unreadable town goes at the first change, even with no room to save it" {
  tab = open_with_saves([("town", "not a town")])
  tab.set_storage_full(true)
  expect tab.is_visible(unread_message)
  for label in ["Lay house", "Lay on", "Lay hill"] {
    tab.click(label)
    expect not tab.is_visible(unread_message)
  }

  expect built_on(tab, "Comma Street") == ["a mansion for a duck on a hill"]
}

test "a tab that has the town open keeps it when the save goes bad, and doesn't call it new" {
  tab = open_tab("/")
  tab.press_in("Lay house", "enter")
  tab.store(:local, "town", "not a town", is_heard: each(true, false))
  expect not tab.is_visible(unread_message)
  tab.press_in("Lay comma", "enter")
  tab.reload()
  expect built_on(tab, "Comma Street") == ["a mansion for a duck"]
  expect not tab.is_visible(unread_message) and tab.stored(:local, "town.unread") == "not a town"
}

test "Clear the streets asks first, unless they're empty, and Undo brings them back" {
  tab = open_tab("/")
  tab.press_in("Lay house", "enter")
  (tiles, tray) = (labels(tab, ".space:has(.laid)"), tab.texts(css(".tray .tile")))
  before = tab.stored(:local, "town")
  for label in ["Guide", "Clear the streets"] { tab.click(label) }
  expect tab.is_visible("Clear the streets?")
  expect tab.is_visible("Your residents, wonders and the tray's tiles are kept.")
  for key in ["backspace", "ctrl+z"] { tab.press(key) }
  if each(true, false) { tab.click("Cancel") } else { tab.press("escape") }
  expect labels(tab, ".space:has(.laid)") == tiles and tab.stored(:local, "town") == before
  expect tab.texts(css(".wishes h2")) == ["1 of 16 at home"]

  for label in ["Clear the streets", "Clear"] { tab.click(label) }
  expect tab.count(css(".laid")) == 0 and tab.is_visible("0 of 16 at home")
  expect tab.texts(css(".wish header")) == ["Mrs. Mallard", "Otto"]
  expect tab.is_visible("Wonders 1/16") and tab.texts(css(".tray .tile")) == tray

  for label in ["Guide", "Clear the streets"] { tab.click(label) }
  expect not tab.is_visible("Clear the streets?")
  tab.click("Undo")
  expect labels(tab, ".space:has(.laid)") == tiles and tab.is_visible("1 of 16 at home")
}
