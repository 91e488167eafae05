// The puzzles, in the order that they're listed.
import json { Json }
import ../language/words { Tile, spell }
import ./cards { Card, objects_to, wants }

pub type Puzzle =
  | mansion
  | neighbors
  | paint
  | party
  | oxford
  | monster
  | zoo
  | storm
  | moon
  | row
  | forecast
  | volcano
  | wedding
  | packing
  | diddle
  | circus
  | rocket
  | quantum
  | castle
  | encore

Puzzle is Json

fn write_card(puzzle: Puzzle) -> Card {
  match puzzle {
    :mansion => Card {
      title: "Duck, not landlord",
      visitor: "Sir Francis Drake",
      remark: "I ordered a large duck. I did not order it a mansion.",
      answer: spell("giant duck , house"),
      lines: [
        wants("a giant duck beside a house", "giant duck beside house"),
        objects_to("a house for a duck", "duck house"),
      ],
    }
    :neighbors => Card {
      title: "Not in my back yard",
      visitor: "Mrs. Nimby",
      remark: "I adore acrobats, provided that they live somewhere else.",
      answer: spell("cat on dog . house on hill"),
      lines: [
        wants("a cat on a dog", "cat on dog"),
        wants("a house on a hill", "house on hill"),
        objects_to("a cat beside a house", "cat beside house"),
      ],
    }
    :paint => Card {
      title: "Wet paint",
      visitor: "Bosun Scarlet",
      remark: "The pond's blue has run, all over my nice red boat.",
      answer: spell("duck in pond blue , red boat under bridge"),
      lines: [
        wants("a red boat under a bridge", "red boat under bridge"),
        wants("a duck beside a boat", "duck beside boat"),
        objects_to("a bridge over a duck", "bridge over duck"),
      ],
    }
    :party => Card {
      title: "The guest list",
      visitor: "Miss Manners",
      remark: "We all remember what happened when the whale last danced.",
      answer: spell("cat , dog in boat ! whale"),
      lines: [
        wants("a cat beside a dog", "cat beside dog"),
        wants("a party for a dog in a boat", "dog in boat !"),
        objects_to("a party for a whale", "whale !"),
      ],
    }
    :oxford => Card {
      title: "The Oxford comma",
      visitor: "Dr. Serial",
      remark: "Whales may be blue. My dog is perfectly cheerful.",
      answer: spell("blue whale , and dog"),
      lines: [
        wants("a blue whale beside a dog", "blue whale beside dog"),
        objects_to("a blue dog", "blue dog"),
      ],
    }
    :monster => Card {
      title: "The monster of the loch",
      visitor: "Angus McBlur",
      remark: "I can't swear to the beast, but the boat is real. I paid for it.",
      answer: spell("giant whale in pond ? tiny boat"),
      lines: [
        wants("a ghostly whale in a ghostly pond", "whale in pond ?"),
        wants("a tiny boat", "tiny boat"),
        objects_to("a ghostly boat", "boat ?"),
      ],
    }
    :zoo => Card {
      title: "Feeding time",
      visitor: "Keeper Stopford",
      remark: "Get him away from her. Don't excite him, and don't lose him.",
      answer: spell("giant cat . tiny duck in pond"),
      lines: [
        wants("a lion", "giant cat"),
        wants("a duckling in a pond", "tiny duck in pond"),
        objects_to("a cat beside a duck", "cat beside duck"),
        objects_to("a party for a lion", "giant cat !"),
        objects_to("a ghostly lion", "giant cat ?"),
      ],
    }
    :storm => Card {
      title: "A storm in a teapot",
      visitor: "Lady Oolong",
      remark: "I like my tea strong, close to home, and with no duck in it.",
      answer: spell("duck . and glowing cloud in teapot , house"),
      lines: [
        wants("a thundercloud in a teapot", "glowing cloud in teapot"),
        wants("a teapot beside a house", "teapot beside house"),
        objects_to("a duck beside a cloud", "duck beside cloud"),
      ],
    }
    :moon => Card {
      title: "Once in a blue moon",
      visitor: "Stella Seldom",
      remark: "I've waited three years for this, and it's come up brown.",
      answer: spell("red yellow , blue moon over mill , pond"),
      lines: [
        wants("a blue moon over a mill", "blue moon over mill"),
        wants("a mill beside a pond", "mill beside pond"),
        objects_to("a pond for a mill", "mill pond"),
      ],
    }
    :row => Card {
      title: "Ducks in a row",
      visitor: "Sergeant Quill",
      remark: "Single file! Red and Blue aren't on speaking terms.",
      answer: spell("red duck , yellow duck , blue duck in pond"),
      lines: [
        wants("a red duck beside a yellow duck", "red duck beside yellow duck"),
        wants("a yellow duck beside a blue duck", "yellow duck beside blue duck"),
        objects_to("a red duck beside a blue duck", "red duck beside blue duck"),
      ],
    }
    :forecast => Card {
      title: "Raining cats and dogs",
      visitor: "Gale Warning",
      remark: "I only said that there was a chance of them.",
      answer: spell("cloud over flying cat and dog ? house , boat"),
      lines: [
        wants("a cloud over a cat and a dog, all ghostly", "cloud over cat and dog ?"),
        wants("a house beside a boat", "house beside boat"),
        objects_to("a ghostly house", "house ?"),
      ],
    }
    :volcano => Card {
      title: "A room with a view",
      visitor: "Mr. Gazump",
      remark: "It's a cozy home, with free heating. The volcano is just a rumor.",
      answer: spell("tiny house , on glowing hill ? duck pond under tree"),
      lines: [
        wants("a house beside a volcano", "house beside glowing hill"),
        wants("a ghostly volcano", "glowing hill ?"),
        wants("a duck's pond under a tree", "duck pond under tree"),
        objects_to("a ghostly house", "house ?"),
        objects_to("a ghostly tree", "tree ?"),
      ],
    }
    :wedding => Card {
      title: "The owl is indisposed",
      visitor: "Edward Leer",
      remark: "The duck will stand in. Please don't wake the moon.",
      answer: spell("dog , duck and cat in green boat ! under glowing moon"),
      lines: [
        wants("a party for a duck and a cat in a green boat", "duck and cat in green boat !"),
        wants("a dog beside a boat", "dog beside boat"),
        objects_to("a party for the moon", "moon !"),
      ],
    }
    :packing => Card {
      title: "Too much packaging",
      visitor: "Postmaster Jonah",
      remark: "Who sends one duck in all this? And keep it away from the whale.",
      answer: spell("tiny duck in teapot . in boat , in whale in pond"),
      lines: [
        wants("a duckling in a teapot", "tiny duck in teapot"),
        wants("a boat beside a whale", "boat beside whale"),
        wants("a whale in a pond", "whale in pond"),
        objects_to("a duck beside a whale", "duck beside whale"),
      ],
    }
    :diddle => Card {
      title: "Hey diddle diddle",
      visitor: "Mother Goose",
      remark: "The cow has retired. Only the little dog may laugh.",
      answer: spell("cat . and flying whale over moon , tiny dog ! beside teapot"),
      lines: [
        wants("a whale over the moon", "whale over moon"),
        wants("a dog beside the moon", "dog beside moon"),
        wants("a party for a tiny dog", "tiny dog !"),
        objects_to("a cat over the moon", "cat over moon"),
        objects_to("a party for a whale", "whale !"),
      ],
    }
    :circus => Card {
      title: "Health and safety",
      visitor: "Inspector Bremen",
      remark: "Two to a stack, please. And I have my doubts about that bridge.",
      answer: spell("tiny duck on cat ! on dog on whale , on wonky bridge ?"),
      lines: [
        wants("a party for a duck on a cat", "duck on cat !"),
        wants("a dog on a whale", "dog on whale"),
        wants("a whale beside a bridge", "whale beside bridge"),
        wants("a ghostly bridge", "bridge ?"),
        objects_to("a cat on a dog", "cat on dog"),
      ],
    }
    :rocket => Card {
      title: "It's not rocket science",
      visitor: "Beacon Betty",
      remark: "Ships keep following my lighthouse into orbit.",
      answer: spell("red flying . glowing tower on hill , whale , boat in blue pond"),
      lines: [
        wants("a lighthouse on a hill", "glowing tower on hill"),
        wants("a lighthouse beside a whale", "glowing tower beside whale"),
        wants("a whale beside a boat", "whale beside boat"),
        objects_to("a rocket", "flying tower"),
        objects_to("a boat beside a hill", "boat beside hill"),
      ],
    }
    :quantum => Card {
      title: "Schrödinger's teapot",
      visitor: "Professor Erwin",
      remark: "One cat may be in there. The other is delighted not to be.",
      answer: spell("giant dog , cat in teapot ? cat on teapot ! under glowing bridge"),
      lines: [
        wants("a ghostly cat in a ghostly teapot", "cat in teapot ?"),
        wants("a party for a cat on a teapot", "cat on teapot !"),
        wants("a dog beside a cat", "dog beside cat"),
        objects_to("a cat under a rainbow", "cat under glowing bridge"),
      ],
    }
    :castle => Card {
      title: "Castles in the air",
      visitor: "Dame Reverie",
      remark: "Only the castle is a daydream. I need the rest for the tomatoes.",
      answer: spell("flying whale , over green house . giant tower on cloud ? tiny dog house"),
      lines: [
        wants("a whale beside a greenhouse", "whale beside green house"),
        wants("a ghostly castle on a ghostly cloud", "giant tower on cloud ?"),
        wants("a house for a dog", "dog house"),
        objects_to("a ghostly house", "house ?"),
      ],
    }
    :encore => Card {
      title: "Duck, duck, house",
      visitor: "Sir Francis Drake",
      remark: "Very well, one mansion. It may have a party, but no duck is invited.",
      answer: spell("giant duck , house giant duck house ! giant duck ? house on giant duck"),
      lines: [
        wants("a party for a duck's mansion", "giant duck house !"),
        wants("a giant duck beside a duck's mansion", "giant duck beside giant duck house"),
        wants("a ghostly giant duck", "giant duck ?"),
        objects_to("a party for a duck", "duck !"),
        objects_to("a ghostly house", "house ?"),
      ],
    }
  }
}

const all_cards: List<Card> = Puzzle.all.map(puzzle => write_card(puzzle))

pub fn Puzzle.card(self) -> Card { all_cards[Int(self)] }
pub fn Puzzle.number(self) -> Int { Int(self) + 1 }
pub fn Puzzle.next(self) -> Puzzle? { Puzzle.all.get(Int(self) + 1) }

pub fn words_in(tiles: [Tile]) -> List<Tile> { tiles.filter(tile => tile is not :mark(_)) }
pub fn count_marks(tiles: [Tile]) -> Int { tiles.count(tile => tile is :mark(_)) }

pub fn Puzzle.words(self) -> List<Tile> { words_in(@card().answer) }
pub fn Puzzle.allowance(self) -> Int { count_marks(@card().answer) }
