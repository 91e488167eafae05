// What a visitor asks of a run of tiles.
import ../language/grammar { parse }
import ../language/meaning { Entity, comes_true, meaning_of }
import ../language/words { Tile, spell }

pub table Stance | title: Str {
  want           | "Wants"
  objection      | "Objects to"
}

// One line of a card. Like a wish, it's written in tiles, and the player sees only its English.
pub data Line { stance: Stance, english: Text, wording: List<Tile> }

pub fn wants(english: Str, wording: Str) -> Line {
  Line { stance: :want, english, wording: spell(wording) }
}

pub fn objects_to(english: Str, wording: Str) -> Line {
  Line { stance: :objection, english, wording: spell(wording) }
}

pub fn Line.is_met(self, built: [Entity]) -> Bool {
  spec is_true = any lead in 0..built.size { comes_true(meaning_of(parse(@wording)), built, lead) }
  claim result == if @stance == :want { is_true } else { not is_true }

  wish = meaning_of(parse(@wording))
  for lead in 0..built.size {
    if comes_true(wish, built, lead) { return @stance == :want }
  }

  @stance == :objection
}

pub data Card {
  title: Text,
  visitor: Text,
  remark: Text,
  // One way to solve it. The puzzle gives these words, and allows this many marks.
  answer: List<Tile>,
  lines: List<Line>,
}

// Whether each line is met by this run.
pub fn Card.ticks(self, tiles: [Tile]) -> List<Bool> {
  claim result.size == @lines.size
  claim every i, line in @lines { result[i] == line.is_met(meaning_of(parse(tiles))) }

  built = meaning_of(parse(tiles))
  @lines.map(line => line.is_met(built))
}

pub fn Card.is_met(self, tiles: [Tile]) -> Bool {
  claim result == every line in @lines { line.is_met(meaning_of(parse(tiles))) }

  not @ticks(tiles).has(false)
}
