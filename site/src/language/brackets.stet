// Shows how a reading groups its tiles.
import ./grammar { Phrase, Term, parse }
import ./words { Tile }

// The positions of the first and last tiles inside a pair of brackets.
pub data Span { first: Int, last: Int }

// Where the terms end that start at `from`, and go on for as long as they're `joined`.
fn chain_end(terms: [Term], from: Int, joined: fn(Term) -> Bool) -> Int {
  var last = from
  while last + 1 < terms.size and joined(terms[last + 1]) { last += 1 }
  terms[last].head
}

pub fn spans_of(phrase: Phrase) -> List<Span> {
  opening = phrase.terms.first() else return []
  var pairs = Set<(Int, Int)>()
  for index, term in phrase.terms {
    for noun in term.first_noun..=term.head { pairs.add((term.first_noun, noun)) }

    if not term.shares_adjectives() {
      last = chain_end(phrase.terms, index, next => next.shares_adjectives())
      pairs.add((term.first_noun, last))
      pairs.add((term.start, last))
    }

    if term.link != :plus {
      last = chain_end(phrase.terms, index, next => next.link == :plus)
      pairs.add((term.start, last))
      pairs.add((opening.start, last))
    }
  }

  // One word needs no brackets, unless it's the whole phrase.
  var spans = List<Span>()
  for (first, last) in pairs {
    if first < last or pairs.size == 1 {
      spans.push(Span { first: phrase.start + first, last: phrase.start + last })
    }
  }

  spans
}

// How many layers of brackets there are inside this pair.
pub fn Span.layers(self, spans: [Span]) -> Int {
  inner = spans.filter(other => other != self and @holds(other))
  inner.map(deepest => inner.count(other => other.holds(deepest))).max() else 0
}

fn Span.holds(self, other: Span) -> Bool { @first <= other.first and other.last <= @last }

// Gives text such as "[giant [duck house]]". An idle word is in parentheses.
pub fn bracketed(tiles: [Tile]) -> Text {
  phrases = parse(tiles)
  spans = phrases.flat_map(spans_of)
  var words = List<Text>()
  for at, tile in tiles {
    word = if phrases.any(phrase => phrase.is_idle(at)) { "({tile.face()})" } else { tile.face() }
    opening = "[".repeat(spans.count(span => span.first == at))
    closing = "]".repeat(spans.count(span => span.last == at))
    words.push("{opening}{word}{closing}")
  }

  words.join(" ")
}
