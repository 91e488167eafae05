// The tiles that can be laid.
import json { Json }

pub type Noun =
  | house
  | tower
  | mill
  | bridge
  | boat
  | tree
  | hill
  | pond
  | duck
  | cat
  | dog
  | whale
  | teapot
  | cloud
  | moon

pub type Adjective = giant | tiny | red | yellow | blue | green | glowing | flying | snowy | wonky

pub table Link | word: Str {
  upon         | "on"
  inside       | "in"
  under        | "under"
  over         | "over"
  beside       | "beside"
  plus         | "and"
}

pub table Mark | sign: Str | title: Str {
  comma        | ","       | "comma"
  stop         | "."       | "full stop"
  exclamation  | "!"       | "exclamation mark"
  question     | "?"       | "question mark"
}

// "matching" is laid as an adjective is, but no thing has it. It stands for another thing's colors.
pub type Tile = noun(Noun) | adjective(Adjective) | matching | link(Link) | mark(Mark)

Noun is Json
Adjective is Json
Link is Json
Mark is Json
Tile is Json

pub const all_tiles: List<Tile> = Noun.all.map(noun => Tile.noun(noun))
  + Adjective.all.map(adjective => Tile.adjective(adjective))
  + [Tile.matching]
  + Link.all.map(link => Tile.link(link))
  + Mark.all.map(mark => Tile.mark(mark))

// What's printed on the tile.
pub fn Tile.face(self) -> Text {
  match self {
    :noun(noun) => noun.name
    :adjective(adjective) => adjective.name
    :matching => "matching"
    :link(link) => link.word
    :mark(mark) => mark.sign
  }
}

pub fn Tile.kind(self) -> Literal {
  match self {
    :noun(_) => "noun"
    :adjective(_) | :matching => "adjective"
    :link(_) => "link"
    :mark(_) => "mark"
  }
}

// What the tile is called aloud.
pub fn Tile.title(self) -> Text {
  if self is :mark(mark) { mark.title } else { @face() }
}

pub data UnknownWord { word: Text }

// Turns text such as "Giant duck, house" into tiles. Articles have no tile, and are skipped.
pub fn spell(text: Str) -> List<Tile> {
  var spaced = text.lower_ascii()
  for mark in Mark.all { spaced = spaced.replace(mark.sign, " {mark.sign} ") }

  var tiles = List<Tile>()
  for word in spaced.words() {
    if word is "a" | "an" | "the" { continue }
    tiles.push(all_tiles.first_where(tile => tile.face() == word) else fail UnknownWord { word })
  }

  tiles
}
