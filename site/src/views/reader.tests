import test_tabs { BoundingBox, BrowserTab, becomes_true, css }
import ../helpers {
  built_on, holds, open_still_tab, open_window, set_streets, space, take_every_tile, write,
}
import ../town/board { Board }
import ../town/samples { board_of }
import ../town/streets { Street }

with test_tabs

test "phrases with no noun have a fence each, but no English and no building" {
  tab = open_still_tab()
  set_streets(tab, Board())
  write(tab, "Comma Street", 1, ", , red ! cat ? on")
  tab.click("Brackets")
  expect tab.texts(css(".reader code")) == [", , (red) ! [cat] ? (on)"]
  expect tab.texts(css(".reader strong")) == ["a cat, perhaps"]
  expect tab.texts(css(".reader em")) == ["“red” needs a noun after it."]
  expect tab.texts(css(".idle")) == ["red", "on"]
  expect tab.count(css(".fence")) == 4 and built_on(tab, "Comma Street") == ["a cat, perhaps"]

  // The cat lies on a crossing, so the lane builds one of its own.
  expect built_on(tab, "Linking Lane") == ["a cat"] and tab.count(css(".scene")) == 2
}

fn expect_brackets_on_map(tab: BrowserTab, pairs: Int) {
  (frame, brackets) = (tab.bounding_box(css(".map")), tab.bounding_boxes(css(".bracket")))
  expect brackets.size == pairs
  for bracket in brackets { expect holds(frame, bracket) }
}

test "a long phrase's brackets aren't cut off below Question Quay" {
  tab = open_still_tab()
  take_every_tile(tab)
  write(tab, "Question Quay", 1, "red cat duck house on hill in pond over tree on")
  tab.click("Brackets")
  expect_brackets_on_map(tab, 8)
}

test "every street has room for the deepest brackets that it can hold" {
  tab = open_still_tab()
  tab.click("Brackets")
  for street in Street.all {
    for label in ["Guide", "Clear the streets", "Clear"] { tab.click(label) }
    write(tab, street.title, 1, "cat ".repeat(street.length))
    expect_brackets_on_map(tab, street.length - 1)
  }
}

fn expect_names_clear(tab: BrowserTab) {
  (brackets, names) = (tab.bounding_boxes(css(".bracket")), tab.bounding_boxes(css(".street-name")))
  expect names.size == Street.all.size
  for name in names { expect not brackets.any(bracket => bracket.overlaps(name)) }
}

test "brackets from Comma Street's first space don't touch its name" {
  tab = open_still_tab()
  set_streets(tab, Board())
  write(tab, "Comma Street", 1, "tiny cat in tree and whale in teapot")
  tab.click("Brackets")
  expect tab.texts(css(".reader p")) == ["a kitten in a tree and a whale, all in a teapot"]
  expect_names_clear(tab)
}

test "no street's brackets cross any street's name, however deep they are or wherever they start" {
  set_time_limit(120s)
  tab = open_still_tab()
  tab.click("Brackets")
  for street in Street.all {
    tab.click(space(street.title, 1))
    for at in 0..4 {
      for size in [1, 3, street.length - at] {
        set_streets(tab, board_of([(street, at, "cat ".repeat(size))]))
        expect_names_clear(tab)
      }
    }
  }
}

fn expect_first_line_whole(tab: BrowserTab) {
  first_line = BoundingBox { ..tab.bounding_box(css(".reader p")), height: 18.4 }
  expect holds(tab.bounding_box(css(".reader > div")), first_line)
}

test "on a phone, long brackets leave room for the first line of the English" {
  tab = open_window(390, each(true, false))
  set_streets(tab, Board())
  for _ in 0..7 { tab.press("left") }
  tab.type("Type words", "giant red duck house on hill , tiny cat in tree , dog tower !")
  tab.press("enter")
  tab.click("Brackets")
  expect tab.name_of(space("Comma Street", 1)) == "Comma Street 1, giant"
  expect_first_line_whole(tab)
  expect tab.texts(css(".remove")) == ["Remove “!”"]
  expect not tab.overflows_horizontally(css(".remove, .remove span, html"))
}

test "on any screen, the English's first line shows, and its last can be scrolled to" {
  set_time_limit(120s)
  tab = open_window(each(320, 390, 820, 1280), false)
  tab.click("Brackets")
  for size in [1, 3, 6, 9, 12, 15] {
    set_streets(tab, board_of([(:comma, 7 - size / 2, "teapot ".repeat(size))]))
    expect_first_line_whole(tab)

    frame = tab.bounding_box(css(".reader > div"))
    for _ in 0..2 { tab.scroll_by(css(".reader > div"), 0, 500) }
    expect becomes_true(2s, () => {
      english = tab.bounding_box(css(".reader p"))
      english.y + english.height < frame.y + frame.height + 1.0  // Scrolling goes by whole pixels.
    })

    for _ in 0..2 { tab.scroll_by(css(".reader > div"), 0, -500) }
    expect becomes_true(2s, () => tab.bounding_box(css(".reader code")).y >= frame.y)
  }
}
