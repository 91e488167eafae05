test "case, spacing and articles make no difference" {
  expect spell(" A Giant duck,the house")
    == [:adjective(:giant), :noun(:duck), :mark(:comma), :noun(:house)]
  expect spell("  ").is_empty()
}

test "a word with no tile is named" {
  expect spell("red herring") fails UnknownWord { word: "herring" }
}

test "any tiles can be spelled from their faces" (tiles: List<Tile>) {
  expect spell(tiles.map(tile => tile.face()).join(" ")) == tiles
}
