// The people who come to town, in the order that they come. A wish is written in tiles, and read
// by the same grammar as the streets.
import ../language/grammar { parse }
import ../language/meaning { Entity, meaning_of }
import ../language/words { Tile, spell }

pub table Resident | title: Str           | wish: Str                                | wording: Str {
  mallard          | "Mrs. Mallard"       | "A mansion for a duck"                   | "giant duck house"
  otto             | "Otto"               | "A huge duck beside a house"             | "giant duck beside house"
  rosa             | "Captain Rosa"       | "A red boat under a bridge"              | "red boat under bridge"
  flo              | "Firefighter Flo"    | "A kitten in a tree"                     | "tiny cat in tree"
  ampersand        | "Queen Ampersand"    | "A castle on a hill"                     | "giant tower on hill"
  violet           | "Violet Miller"      | "A purple windmill"                      | "red blue mill"
  noah             | "Young Noah"         | "A cat and a dog in the same boat"       | "cat and dog in boat"
  earl             | "Earl Grey"          | "A whale in a teapot"                    | "whale in teapot"
  wick             | "Keeper Wick"        | "A lighthouse beside a ship"             | "glowing tower beside giant boat"
  clementine       | "Clementine"         | "An orange kennel"                       | "red yellow dog house"
  dash             | "Em Dash"            | "A party for a duck on an ice rink!"     | "duck on snowy pond!"
  fern             | "Fern"               | "A greenhouse on a cloud"                | "green house on cloud"
  ash              | "Professor Ash"      | "An airship over a volcano"              | "flying boat over glowing hill"
  maybe            | "The Late Mr. Maybe" | "A leaning tower that may not be there?" | "wonky tower?"
  dorothy          | "Dot"                | "A lion under a rainbow"                 | "giant cat under glowing bridge"
  asterisk         | "Major Asterisk"     | "A rocket on the moon"                   | "flying tower on moon"
}

const wordings: List<List<Tile>> = Resident.all.map(resident => spell(resident.wording))

pub fn Resident.tiles(self) -> List<Tile> { wordings[Int(self)] }

// Each brings the tiles that their wish needs. No wish needs "matching", which Violet brings too.
pub fn Resident.brings(self, tile: Tile) -> Bool {
  @tiles().has(tile) or (self == :violet and tile == :matching)
}

pub fn Resident.meaning(self) -> List<Entity> { meaning_of(parse(@tiles())) }
