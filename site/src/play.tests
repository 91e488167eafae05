import test_tabs { BrowserTab, css, open_tab }
import ./helpers { built_on, carry, labels, laid, open_puzzle, open_still_tab, space, write }

with test_tabs

fn at(number: Int) -> Text { space("Comma Street", number) }

test "a puzzle has one street that nothing crosses, and a tray of the four marks" {
  tab = open_tab("/")
  open_puzzle(tab, 4)
  expect tab.count(css(".space")) == 15 and tab.count(css(".road")) == 1
  expect labels(tab, ".scene") == ["a dog for a cat in a whale for a boat, on Comma Street"]
  expect tab.texts(css(".tray .tile")) == [",", ".", "!", "?"]

  // In town, this is where Linking Lane crosses.
  for _ in 0..2 { tab.click("Comma Street 5, cat") }
  tab.press("up")
  tab.click("Lay comma")
  expect laid(tab) == ", cat dog in boat whale"
  expect tab.attribute(css(".fence"), "transform") == "translate(288 396) translate(0 0)"
}

type Slip = add_word | remove_word | drag_word | put_word_back | add_three_marks

test "a move that touches a word or exceeds the allowance is refused whole, and makes no step" {
  set_time_limit(120s)
  slip = each(Slip.all)
  tab = open_still_tab()
  open_puzzle(tab, 4)
  match slip {
    :add_word => write(tab, "Comma Street", 6, ", red")
    :remove_word => for target in [at(6), "Remove dog"] { tab.click(target) }
    :drag_word => carry(tab, at(9), at(12))
    :put_word_back => carry(tab, at(9), "Lay comma")
    :add_three_marks => write(tab, "Comma Street", 6, ", , ,")
  }

  if slip is :drag_word | :put_word_back { tab.pointer_up() }

  expect tab.is_visible("Only marks can change here.") == (slip != :add_three_marks)
  expect tab.is_visible("No marks to spare. Move one, or remove one.") == (slip == :add_three_marks)
  expect laid(tab) == "cat dog in boat whale" and tab.stored(:local, "puzzles") is none
  expect tab.is_visible("Marks left: 2") and tab.is_disabled("Undo")
}

test "marks are slipped in, join the nearer end, and are dragged along or back to the tray" {
  tab = open_still_tab()
  open_puzzle(tab, 4)
  for target in [at(6), "Lay comma", at(15), "Lay exclamation mark"] { tab.click(target) }
  expect tab.name_of(at(11)) == "Comma Street 11, exclamation mark"
  tab.click("Lay full stop")
  expect tab.is_visible("No marks to spare. Move one, or remove one.")
  expect laid(tab) == "cat , dog in boat whale !" and tab.is_visible("Puzzles 0/20")

  carry(tab, at(11), at(10))
  tab.pointer_up()
  expect laid(tab) == "cat , dog in boat ! whale" and tab.is_visible("Puzzles 1/20")
  expect built_on(tab, "Comma Street") == ["a cat", "a dog in a boat, having a party", "a whale"]

  carry(tab, at(6), "Lay comma")
  tab.pointer_up()
  expect laid(tab) == "cat dog in boat ! whale" and tab.is_visible("Marks left: 1")
}

test "a mark that's in the air as a puzzle is left doesn't land in town" {
  tab = open_still_tab()
  before = laid(tab)
  open_puzzle(tab, 1)
  carry(tab, "Lay question mark", at(8))
  tab.press_in("Back to town", "enter")
  tab.point_at(at(8), 20, 15)
  tab.pointer_up()
  expect laid(tab) == before
  open_puzzle(tab, 1)
  expect laid(tab) == "giant duck house"
}

test "Guide can't change the town from a puzzle" {
  tab = open_tab("/")
  is_in_town = each(true, false)
  if not is_in_town { open_puzzle(tab, 1) }
  tab.click("Guide")
  for label in ["Give me every tile now", "Clear the streets", "New town"] {
    expect tab.is_visible(label) == is_in_town
  }
}

test "aimless clicking and typing in the longest puzzle breaks nothing" {
  set_time_limit(120s)
  tab = open_still_tab()
  open_puzzle(tab, 20)
  write(tab, "Comma Street", 15, "! ? ,")
  expect tab.count(css(".laid")) == 15
  carry(tab, at(15), at(1))
  tab.pointer_up()
  expect laid(tab) == ", giant duck house giant duck house giant duck house on giant duck ! ?"
  tab.run_random_steps(40)
}
