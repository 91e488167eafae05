import test_tabs { BrowserTab, css, open_blank_tab, open_tab, wait }
import ./helpers { built_on, labels, space, write }
import ./town/samples { solution }

with test_tabs

test "a mansion for a duck becomes a giant duck and a cottage" {
  tab = open_tab("/")
  tab.click("Lay house")
  expect built_on(tab, "Comma Street") == ["a mansion for a duck"]
  expect tab.count(css(".scene .a-house .sign .a-duck")) == 1 and tab.count(css(".fence")) == 1
  tab.click("Comma Street 8, house")
  tab.click("Lay comma")
  expect built_on(tab, "Comma Street") == ["a cottage", "a giant duck"]
  expect tab.count(css(".scene .sign")) == 0 and tab.count(css(".fence")) == 2
}

test "a word on a crossing is built by both of its streets" {
  tab = open_tab("/")
  expect built_on(tab, "High Street") == ["a cat on a red cottage", "a giant tree", "a tree"]
  expect built_on(tab, "Linking Lane") == ["a cottage on a hill"]
  expect tab.count(css(".scene .a-house.paint-red")) == 1
}

test "moves are removed, undone and redone, by buttons or keys" {
  tab = open_tab("/")
  expect tab.is_disabled("Undo")
  tab.click("Remove duck")
  expect built_on(tab, "Comma Street").is_empty() and tab.texts(css(".idle")) == ["giant"]
  tab.click("Undo")
  expect built_on(tab, "Comma Street") == ["a giant duck"]
  tab.click("Redo")
  tab.press("ctrl+z")
  for key in ["left", "left", "backspace"] { tab.press(key) }
  expect built_on(tab, "Comma Street") == ["a duck"]
  expect tab.is_disabled("Redo") and tab.is_disabled("Remove")
}

test "typed words are all laid, or else are kept for correcting" {
  tab = open_tab("/")
  write(tab, "Adjective Alley", 4, "red herring")
  expect tab.has_text(css(".toasts"), "no tile for “herring”")
    and tab.value("Type words") == "red herring"
  write(tab, "Adjective Alley", 4, "cat ".repeat(14))
  expect tab.has_text(css(".toasts"), "no room for that on Adjective Alley")
    and tab.is_disabled("Undo")
  write(tab, "Adjective Alley", 4, "A red cat")
  expect built_on(tab, "Adjective Alley") == ["a red cat"] and tab.value("Type words") == ""
}

test "the reader follows the cursor, and shows brackets on request" {
  tab = open_tab("/")
  tab.click("Lay house")
  expect tab.texts(css(".reader p")) == ["a mansion for a duck"] and tab.count(css(".bracket")) == 0
  tab.click("Brackets")
  expect tab.texts(css(".reader code")) == ["[giant [duck house]]"]
  expect tab.attribute(css(".bracket[transform='translate(360 396)']"), "d")
    == "M5 44 v13 h206 v-13"
  expect tab.attribute(css(".bracket[transform='translate(432 396)']"), "d") == "M5 44 v7 h134 v-7"

  tab.click(space("Comma Street", 7))
  tab.click("Lay comma")
  expect tab.texts(css(".reader code")) == ["(giant) , [duck house]"]
  expect tab.texts(css(".reader p")) == ["a cottage for a duck “giant” needs a noun after it."]
  tab.press("b")
  expect tab.count(css(".reader code")) == 0
  tab.click(space("Comma Street", 1))
  expect tab.is_visible("Nothing here yet. Choose a tile.")
}

test "the first two residents' lessons work as they say" {
  tab = open_tab("/")
  expect tab.texts(css(".wish strong")) == ["A mansion for a duck"]
  tab.click("Lay house")
  expect tab.has_text(css(".toasts"), "Mrs. Mallard has settled on Comma Street!")
  expect labels(tab, ".residents > g") == ["Mrs. Mallard, by a mansion for a duck"]

  tab.click("Comma Street 8, house")
  tab.click("Lay comma")
  expect labels(tab, ".residents > g") == ["Otto, by a giant duck"]
  expect tab.texts(css(".housed small")) == ["Otto, Comma Street"]
  expect tab.texts(css(".wishes h2")) == ["1 of 16 at home"]
  expect tab.texts(css(".wish header"))
    == ["Mrs. Mallard", "Captain Rosa", "Firefighter Flo", "Queen Ampersand"]
  expect tab.count(css(".moved-out")) == 1
  expect tab.texts(css(".tile.new")) == ["tower", "bridge", "boat", "tiny", "under"]
}

test "a wish is granted in other words than its hint's, once its tiles have come" {
  tab = open_tab("/")
  write(tab, "Question Quay", 1, "bridge over red boat")
  expect tab.has_text(css(".toasts"), "Nobody has brought “bridge”")
    and not tab.is_visible("Lay bridge")
  write(tab, "Comma Street", 8, "house, giant duck")
  expect tab.is_visible("Lay bridge")
  tab.click("Hint for Captain Rosa")
  expect tab.texts(css(".wish p b")) == ["red boat under bridge"]

  write(tab, "Question Quay", 1, "bridge over red, boat")
  expect tab.texts(css(".wishes h2")) == ["2 of 16 at home"]
  tab.click(space("Question Quay", 4))
  tab.click("Remove comma")
  expect tab.texts(css(".wishes h2")) == ["3 of 16 at home"]
  tab.click("Visit Otto")
  expect labels(tab, ".scene.current") == ["a giant duck, on Comma Street"]
  expect tab.texts(css(".reader p")) == ["a mansion for a duck · a giant duck"]
}

test "the town outlasts a reload, and Undo leaves another tab's work alone" {
  tab = open_tab("/")
  tab.click("Lay house")
  other = open_tab("/")
  write(other, "Adjective Alley", 4, "cat")
  expect built_on(tab, "Adjective Alley") == ["a cat"] and tab.is_disabled("Undo")
  tab.reload()
  expect tab.texts(css(".housed small")) == ["Mrs. Mallard, Comma Street"]
}

test "the game goes on if its save can't be read, or can't be written" {
  tab = open_tab("/")
  tab.store(:local, "town", `{"board": {"cells": []}, "stays": []}`)
  tab.reload()
  expect built_on(tab, "Comma Street") == ["a giant duck"]
  tab.set_storage_full(true)
  tab.click("Lay house")
  expect built_on(tab, "Comma Street") == ["a mansion for a duck"]
}

test "a wonder is counted once, and stays in the album after it's gone" {
  tab = open_tab("/")
  expect tab.is_visible("Wonders 0/16")
  write(tab, "Comma Street", 8, "house, giant cat, giant cat")
  expect tab.has_text(css(".toasts"), "New in Wonders: mansion, lion.")
  tab.click("Undo")
  tab.click("Wonders 2/16")
  expect tab.texts(css(".album .found small")) == ["giant house", "giant cat"]
}

fn carry(tab: BrowserTab, from: Str, to: Str) {
  tab.point_at(from, 12, 12)
  tab.pointer_down()
  tab.point_at(from, 24, 14)
  tab.point_at(to, 20, 15)
  wait(100ms)
}

test "a dragged tile shows what it would build, and only a drop builds it" {
  tab = open_tab("/")
  carry(tab, "Lay house", space("Comma Street", 8))
  expect built_on(tab, "Comma Street") == ["a mansion for a duck"]
  tab.press("backspace")
  tab.press("escape")
  tab.pointer_up()
  expect built_on(tab, "Comma Street") == ["a giant duck"]
  expect tab.is_visible("Wonders 0/16") and tab.is_disabled("Undo")

  carry(tab, "Lay house", css("h1"))
  tab.point_at("Lay house", 12, 12)
  tab.pointer_up()
  expect tab.is_disabled("Undo") and tab.count(css(".carried")) == 0

  carry(tab, "Lay house", space("Comma Street", 8))
  tab.pointer_up()
  expect tab.texts(css(".wishes h2")) == ["1 of 16 at home"]
}

test "a laid tile is dragged along its street, or back to the tray" {
  tab = open_tab("/")
  write(tab, "Comma Street", 8, ", house")
  carry(tab, space("Comma Street", 8), space("Comma Street", 7))
  tab.pointer_up()
  expect built_on(tab, "Comma Street") == ["a cottage for a duck"]
  carry(tab, space("Comma Street", 7), "Lay cat")
  tab.pointer_up()
  expect built_on(tab, "Comma Street") == ["a mansion for a duck"]
}

test "clearing the streets can be undone, and a new town has to be confirmed" {
  tab = open_tab("/")
  for label in ["Lay house", "Guide", "Clear the streets"] { tab.click(label) }
  expect tab.count(css(".scene")) == 0 and tab.is_visible("0 of 16 at home")
  for label in ["Undo", "Guide", "New town", "Cancel", "Close"] { tab.click(label) }
  expect tab.is_visible("1 of 16 at home")
  for label in ["Guide", "New town", "Start over"] { tab.click(label) }
  expect built_on(tab, "Comma Street") == ["a giant duck"]
  expect tab.is_visible("Wonders 0/16") and tab.is_disabled("Redo")
}

test "the town celebrates for as long as everyone is at home" {
  tab = open_tab("/")
  for label in ["Guide", "Give me every tile now", "Clear the streets"] { tab.click(label) }
  for (street, at, text) in solution { write(tab, street.title, at + 1, text) }
  expect tab.is_visible("16 of 16 at home") and tab.is_visible("Happily ever after.")
  expect tab.count(css(".resident")) == 16 and tab.count(css(".bunting")) == 1
  tab.click("Remove cloud")
  expect tab.texts(css(".wish header")) == ["Fern"] and not tab.is_visible("Happily ever after.")
}

test "zoomed in, picking and dragging leave the map still, and it follows the arrow keys" {
  tab = open_tab("/")
  tab.click("Zoom in")
  wait(1s)
  before = tab.bounding_box(css("#town-grid"))
  tab.double_click(space("Comma Street", 11))
  carry(tab, space("Comma Street", 6), space("Comma Street", 9))
  tab.pointer_up()
  wait(1s)
  expect built_on(tab, "Comma Street") == ["a duck"]
  expect tab.bounding_box(css("#town-grid")) == before

  tab.press("down")
  wait(1s)
  (ring, frame) = (tab.bounding_box(space("Question Quay", 10)), tab.bounding_box(css(".map")))
  expect frame.y <= ring.y and ring.y + ring.height <= frame.y + frame.height
}

test "on a phone, a finger taps tiles, and rests on one to carry it" {
  tab = open_blank_tab()
  tab.add_touch_screen()
  tab.resize(390, 800)
  tab.visit("/")
  for target in ["Lay house", space("Comma Street", 7), "Lay comma"] { tab.tap(target) }
  expect built_on(tab, "Comma Street") == ["a cottage for a duck"]

  before = tab.bounding_box(css("#town-grid"))
  tab.finger_down(space("Comma Street", 7), 20, 15)
  wait(1s)
  tab.finger_move(space("Comma Street", 8), 20, 15)
  tab.finger_up()
  wait(1s)
  expect built_on(tab, "Comma Street") == ["a cottage", "a giant duck"]
  expect tab.bounding_box(css("#town-grid")).x == before.x
  expect not tab.overflows_horizontally(css("html"))
}
