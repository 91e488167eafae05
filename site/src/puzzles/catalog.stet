// The puzzles, in the order that they're listed.
import ../language/words { Tile, spell }
import ./cards { Card, objects_to, wants }

pub type Puzzle = mansion | neighbors | paint | party

fn write_card(puzzle: Puzzle) -> Card {
  match puzzle {
    :mansion => Card {
      title: "Duck, not landlord",
      visitor: "Sir Francis Drake",
      remark: "I ordered a large duck. I did not order it a mansion.",
      answer: spell("giant duck , house"),
      lines: [
        wants("a giant duck beside a house", "giant duck beside house"),
        objects_to("a house for a duck", "duck house"),
      ],
    }
    :neighbors => Card {
      title: "Not in my back yard",
      visitor: "Mrs. Nimby",
      remark: "I adore acrobats, provided that they live somewhere else.",
      answer: spell("cat on dog . house on hill"),
      lines: [
        wants("a cat on a dog", "cat on dog"),
        wants("a house on a hill", "house on hill"),
        objects_to("a cat beside a house", "cat beside house"),
      ],
    }
    :paint => Card {
      title: "Wet paint",
      visitor: "Bosun Scarlet",
      remark: "The pond's blue has run, all over my nice red boat.",
      answer: spell("duck in pond blue , red boat under bridge"),
      lines: [
        wants("a red boat under a bridge", "red boat under bridge"),
        wants("a duck beside a boat", "duck beside boat"),
        objects_to("a bridge over a duck", "bridge over duck"),
      ],
    }
    :party => Card {
      title: "The guest list",
      visitor: "Miss Manners",
      remark: "We all remember what happened when the whale last danced.",
      answer: spell("cat , dog in boat ! whale"),
      lines: [
        wants("a cat beside a dog", "cat beside dog"),
        wants("a party for a dog in a boat", "dog in boat !"),
        objects_to("a party for a whale", "whale !"),
      ],
    }
  }
}

const all_cards: List<Card> = Puzzle.all.map(puzzle => write_card(puzzle))

pub fn Puzzle.card(self) -> Card { all_cards[Int(self)] }
pub fn Puzzle.number(self) -> Int { Int(self) + 1 }
pub fn Puzzle.next(self) -> Puzzle? { Puzzle.all.get(Int(self) + 1) }

pub fn words_in(tiles: [Tile]) -> List<Tile> { tiles.filter(tile => tile is not :mark(_)) }
pub fn count_marks(tiles: [Tile]) -> Int { tiles.count(tile => tile is :mark(_)) }

pub fn Puzzle.words(self) -> List<Tile> { words_in(@card().answer) }
pub fn Puzzle.allowance(self) -> Int { count_marks(@card().answer) }
