// Plays with the "matching" tile on the page. What it means is tested in language/.
import test_tabs { BrowserTab, css, open_tab }
import ./helpers {
  built_on, carry, laid, open_puzzle, open_with_saves, space, store_town, take_every_tile, write,
}
import ./town/board { Board }
import ./town/samples { board_of, solution }
import ./town/town { Town }

with test_tabs

// Everyone has come, with their tiles, and the streets have been cleared.
fn open_cleared_town() -> BrowserTab {
  tab = open_tab("/")
  store_town(tab, Town().rebuilt(board_of(solution)).rebuilt(Board()))
  tab
}

test "a matched boat is drawn red and houses Captain Rosa, until the color before it changes" {
  tab = open_cleared_town()
  write(tab, "Comma Street", 1, "red house beside matching boat under bridge")
  tab.click("Brackets")
  expect tab.texts(css(".reader code")) == ["[[[red house] beside [matching boat]] under bridge]"]
  expect tab.texts(css(".reader p")) == ["a red cottage beside a red boat under a bridge"]
  expect tab.count(css(".scene .a-boat.paint-red")) == 1 and tab.is_visible("Visit Captain Rosa")

  for target in [space("Comma Street", 1), "Remove red", "Lay blue"] { tab.click(target) }
  expect built_on(tab, "Comma Street") == ["a blue cottage beside a blue boat under a bridge"]
  expect tab.count(css(".scene .a-boat.paint-blue")) == 1
  expect not tab.is_visible("Visit Captain Rosa")

  for _ in 0..2 { tab.click("Undo") }
  expect tab.count(css(".scene .a-boat.paint-red")) == 1 and tab.is_visible("Visit Captain Rosa")
}

test "a matched greenhouse houses Fern" {
  tab = open_cleared_town()
  write(tab, "Comma Street", 1, "green tree beside matching house on matching cloud")
  expect tab.texts(css(".housed small")) == ["Fern, Comma Street"]
}

test "a matched greenhouse joins Wonders" {
  tab = open_tab("/")
  take_every_tile(tab)
  write(tab, "Question Quay", 1, "green tree beside matching house on matching cloud")
  tab.click("Wonders 1/16")
  expect tab.texts(css(".album .found b")) == ["greenhouse"]
}

test "with no color to take, “matching” is faded and has advice" {
  tab = open_cleared_town()
  write(tab, "Comma Street", 1, each("duck on matching house", "red duck, duck on matching house"))
  tab.click("Brackets")
  expect tab.texts(css(".idle")) == ["matching"]
    and tab.count(css(".scene .a-house.paint-none")) == 1
  expect tab.has_text(css(".reader code"), "[duck on [(matching) house]]")
  expect tab.texts(css(".reader em")) == ["“matching” needs a colored thing before it."]
}

test "on a crossing “matching” takes each street's own color, and outlasts a reload" {
  tab = open_cleared_town()
  write(tab, "High Street", 2, "red boat under matching bridge")
  write(tab, "Linking Lane", 1, "blue cat")
  write(tab, "Linking Lane", 4, "house")
  for _ in 0..2 {
    expect built_on(tab, "High Street") == ["a red boat under a red bridge"]
    expect built_on(tab, "Linking Lane") == ["a blue cat beside a blue cottage"]
    tab.reload()
  }
}

test "“matching” is dragged from the tray, along its street, and back" {
  tab = open_cleared_town()
  write(tab, "Comma Street", 1, "red cat on dog on boat")
  for (from, to, english) in [
    ("Lay matching", space("Comma Street", 6), "a red cat on a dog on a red boat"),
    (space("Comma Street", 6), space("Comma Street", 4), "a red cat on a red dog on a boat"),
    (space("Comma Street", 4), "Lay cat", "a red cat on a dog on a boat"),
  ] {
    carry(tab, from, to)
    tab.pointer_up()
    expect built_on(tab, "Comma Street") == [english]
  }
}

test "nobody has “matching” until Violet Miller arrives, and it can't be laid in a puzzle" {
  tab = open_tab("/")
  write(tab, "Comma Street", 8, "house, giant duck")
  write(tab, "Question Quay", 1, "matching")
  expect tab.is_visible("Nobody has brought “matching” to town yet.")
  expect not tab.is_visible("Lay matching")

  write(tab, "Question Quay", 1, "red boat under bridge")
  expect tab.is_visible("Hint for Violet Miller")
  expect tab.texts(css(".tile.new.kind-adjective")) == ["tiny", "blue", "matching"]

  open_puzzle(tab, 1)
  write(tab, "Comma Street", 7, "matching")
  expect tab.is_visible("Only marks can change here.") and laid(tab) == "giant duck house"
}

test "a town that Violet Miller came to before “matching” opens as it was, and has that tile" {
  text = `{"board":{"cells":[`
    + "null,".repeat(211)
    + `{"adjective":"red"},{"noun":"boat"},{"link":"under"},{"noun":"bridge"},{"mark":"comma"}`
    + ",null".repeat(9)
    + `]},"stays":[{"has_settled":true},{"has_settled":true},`
    + `{"home":{"street":"quay","at":2},"has_settled":true},`
    + `{"has_settled":false},{"has_settled":false},{"has_settled":false}],`
    + `"wonders":["mansion"],"has_all_tiles":false}`
  tab = open_with_saves([("town", text)])
  expect laid(tab) == "red boat under bridge ," and tab.is_visible("Visit Captain Rosa")
  expect tab.count(css(".loss, .toast")) == 0 and tab.stored(:local, "town") == text
  expect tab.is_visible("Lay matching")
}
