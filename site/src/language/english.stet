// Says in plain English what a phrase builds.
import ./grammar { Phrase, Term, parse }
import ./things { Stature, Thing, mood_of, qualities }
import ./wonders { wonders_of }
import ./words { Tile }

table stature_word(stature: Stature) -> Str? {
  2    => "colossal"
  1    => "giant"
  -1   => "tiny"
  -2   => "teeny"
  else => none
}

pub fn with_article(name: Str) -> Text {
  if name[0] is 'a' | 'e' | 'i' | 'o' | 'u' { "an {name}" } else { "a {name}" }
}

pub fn describe(thing: Thing) -> Text {
  var words = List<Text>()
  if stature_word(thing.stature()) is some(word) { words.push(word) }
  for quality in qualities {
    if thing.has(quality) { words.push(quality.name) }
  }

  if thing.paint() is some(paint) { words.push(paint.name) }

  if wonders_of(thing).first() is some(wonder) {
    words.retain(word => word != wonder.adjective.name)
    words.push(wonder.title)
  } else {
    words.push(if thing.noun == :house { "cottage" } else { thing.noun.name })
  }

  var text = with_article(words.join(" "))
  for purpose in reverse thing.purposes { text.add(" for a {purpose.name}") }
  text
}

// Whether these terms end with a link and then things joined by "and". Another link would seem to
// pick up only the last of those things, unless it said "all".
fn ends_with_linked_group(terms: [Term]) -> Bool {
  terms.last()?.link == :plus and terms[1..].any(term => term.link != :plus)
}

// It's empty for a phrase that has no noun.
pub fn retell(phrase: Phrase) -> Text {
  var text = ""
  for index, term in phrase.terms {
    if term.link != :plus and ends_with_linked_group(phrase.terms[..index]) { text.add(", all") }
    if index > 0 { text.add(" {term.link.word} ") }
    text.add(describe(term.thing))
  }

  if text.is_empty() { return text }

  match mood_of(phrase.mark) {
    :plain => text
    :festive => "{text}, having a party"
    :ghostly => "{text}, perhaps"
  }
}

// The English of a whole run, which leaves out any phrase that has no noun.
pub fn retell_run(phrases: [Phrase]) -> Text {
  phrases.map(retell).filter(text => not text.is_empty()).join(" · ")
}

// Says what the first idle word is waiting for.
pub fn advice(tiles: [Tile]) -> Text? {
  phrases = parse(tiles)
  for at, tile in tiles {
    if not phrases.any(phrase => phrase.is_idle(at)) { continue }
    need = match tile {
      :link(_) => "a thing on each side"
      :matching if phrases.any(phrase => phrase.is_unmatched(at)) => "a colored thing before it"
      else => "a noun after it"
    }

    return "“{tile.face()}” needs {need}."
  }

  none
}
