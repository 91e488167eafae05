// Reads a run of tiles.
//
//     run    = phrase, { mark, phrase }
//     phrase = term, { [link], term }
//     term   = { adjective | "matching" }, noun, { noun }
//
// Every run has exactly one reading. A word that fits nowhere is left idle, and builds nothing.
import ./things { Mood, Thing, is_color, mood_of }
import ./words { Adjective, Link, Mark, Tile }

// The words for one thing. Positions count from the start of its phrase.
pub data Term {
  thing: Thing,
  // How everything earlier in the phrase stands to it, and the tile that says so, if any does.
  link: Link,
  link_at: Int?,
  start: Int,
  first_noun: Int,
  // Its last noun, which is the one that gets built.
  head: Int,
  // Each "matching" among its adjectives that found no color to take.
  unmatched: List<Int>,
}

// The words from one mark to the next.
pub data Phrase { start: Int, end: Int, terms: List<Term>, mark: Mark? }

// In "red cat and dog", the dog has no adjectives of its own, and so it shares the cat's.
pub fn Term.shares_adjectives(self) -> Bool { @link == :plus and @start == @first_noun }

spec fn is_noun_at(tiles: [Tile], at: Int) -> Bool {
  0 <= at < tiles.size and tiles[at] is :noun(_)
}

spec fn is_adjective(tile: Tile) -> Bool { tile is :adjective(_) | :matching }

// The term is a whole row of nouns, and all the adjectives that lead straight up to it. The last
// noun is built, and the others say who it's for.
spec fn has_its_words(term: Term, tiles: [Tile]) -> Bool {
  0 <= term.start <= term.first_noun <= term.head < tiles.size
    and (term.start == 0 or not is_adjective(tiles[term.start - 1]))
    and (every at in term.start..term.first_noun { is_adjective(tiles[at]) })
    and not is_noun_at(tiles, term.first_noun - 1)
    and not is_noun_at(tiles, term.head + 1)
    and tiles[term.head] == :noun(term.thing.noun)
    and term.thing.purposes.size == term.head - term.first_noun
    and every at in term.first_noun..term.head {
      tiles[at] == :noun(term.thing.purposes[at - term.first_noun])
    }
}

// Its link is the last one laid since the term before, and is "beside" if there's none.
spec fn has_its_link(term: Term, before: Term?, tiles: [Tile]) -> Bool {
  from = before?.head else return term.link == :beside and term.link_at is none
  0 <= from < term.start <= tiles.size and match term.link_at {
    some(link_at) => from < link_at < term.start
      and tiles[link_at] == :link(term.link)
      and every at in link_at + 1..term.start { tiles[at] is not :link(_) }
    none => term.link == :beside and every at in from..term.start { tiles[at] is not :link(_) }
  }
}

// It has just the adjectives that its own words give. If there are none after an "and", it has
// those of the term before.
spec fn has_its_adjectives(term: Term, earlier: [Term], tiles: [Tile]) -> Bool {
  if term.link == :plus and term.start == term.first_noun {
    return earlier.last() is some(other) and term.thing.adjectives == other.thing.adjectives
  }

  0 <= term.start <= term.first_noun <= tiles.size
    and are_given_by(term.thing.adjectives, tiles[term.start..term.first_noun], earlier)
}

// They're just the words that were laid. If "matching" is one, they have the nearest colors too.
spec fn are_given_by(adjectives: [Adjective], words: [Tile], earlier: [Term]) -> Bool {
  if not words.has(:matching) {
    return adjectives.size == words.size
      and every at, word in adjectives { words[at] == :adjective(word) }
  }

  every word: Adjective {
    if is_color(word) {
      adjectives.has(word) == (words.has(:adjective(word)) or is_nearest_color(word, earlier))
    } else {
      adjectives.count(it => it == word) == words.count(it => it == :adjective(word))
    }
  }
}

// One of these things has the color, and nothing after that one has any.
spec fn is_nearest_color(color: Adjective, terms: [Term]) -> Bool {
  any i in 0..terms.size {
    terms[i].thing.has(color) and every later in i + 1..terms.size {
      every word in terms[later].thing.adjectives { not is_color(word) }
    }
  }
}

spec fn term_before(terms: [Term], i: Int) -> Term? {
  if 0 < i <= terms.size { terms[i - 1] } else { none }
}

// The colors of the last of these things that has any.
fn nearest_colors(terms: [Term]) -> List<Adjective> {
  claim every word: Adjective {
    result.has(word) == (is_color(word) and is_nearest_color(word, terms))
  }

  terms.last_where(term => term.thing.paint() is not none)?.thing.colors() else []
}

// What these words say of a thing that comes after the `earlier` ones in its phrase.
fn adjectives_from(words: [Tile], earlier: [Term]) -> List<Adjective> {
  proved require every tile in words { is_adjective(tile) }
  claim are_given_by(result, words, earlier)

  var adjectives = List<Adjective>()
  for at, tile in words {
    invariant every word: Adjective {
      adjectives.count(it => it == word) == words[..at].count(it => it == :adjective(word))
    }

    invariant words.has(:matching) or are_given_by(adjectives, words[..at], earlier)

    if tile is :adjective(word) { adjectives.push(word) }
  }

  if words.has(:matching) { adjectives + nearest_colors(earlier) } else { adjectives }
}

// Where "matching" lies from `start` on, if none of the `earlier` things has a color to give it.
fn unmatched_in(tiles: [Tile], start: Int, earlier: [Term]) -> List<Int> {
  if not nearest_colors(earlier).is_empty() { return [] }
  List.filled_by(tiles.size - start, offset => start + offset).filter(at => tiles[at] == :matching)
}

fn read_terms(tiles: [Tile], mood: Mood) -> List<Term> {
  proved require every tile in tiles { tile is not :mark(_) }

  // Nothing is built that wasn't laid, and nothing has an adjective that wasn't laid before it.
  claim every term in result {
    0 <= term.head < tiles.size
      and tiles[term.head] == :noun(term.thing.noun)
      and every word in term.thing.adjectives {
        any at in 0..term.head { tiles[at] == :adjective(word) }
      }
  }

  // No noun is dropped, and each term is just what the grammar says.
  claim every at in 0..tiles.size {
    if tiles[at] is :noun(_) {
      any term in result { term.first_noun <= at <= term.head }
    }
  }

  claim every term in result { has_its_words(term, tiles) and term.thing.mood == mood }
  claim every i, term in result { has_its_link(term, term_before(result, i), tiles) }
  claim every i, term in result { has_its_adjectives(term, result[..i], tiles) }

  var terms = List<Term>(), start = 0
  var link = Link.beside, link_at: Int? = none
  for at, tile in tiles {
    // What's waiting is the adjectives from `start` on, and the last link since the last noun.
    invariant 0 <= start <= at and every k in start..at { is_adjective(tiles[k]) }
    invariant start == 0 or not is_adjective(tiles[start - 1])
    invariant is_noun_at(tiles, at - 1) == (terms.size > 0 and terms[terms.size - 1].head == at - 1)
    invariant match link_at {
      some(k) => terms[terms.size - 1].head < k < start
        and tiles[k] == :link(link)
        and every j in k + 1..at { tiles[j] is not :link(_) }
      none => link == :beside
        and (terms.is_empty()
          or every j in terms[terms.size - 1].head..at { tiles[j] is not :link(_) })
    }

    // The terms are right for the tiles so far, though the last may yet gain a noun.
    invariant every term in terms { has_its_words(term, tiles[..at]) and term.thing.mood == mood }
    invariant every i, term in terms { has_its_link(term, term_before(terms, i), tiles) }

    match tile {
      :adjective(_) | :matching => continue
      :link(word) => {
        if not terms.is_empty() {
          link = word
          link_at = at
        }
      }
      :noun(noun) if terms.last()?.head == at - 1 => {
        edit term = terms[terms.size - 1]
        term.thing.purposes.push(replace(edit term.thing.noun, noun))
        term.head = at
      }
      :noun(noun) => {
        thing = Thing { noun, adjectives: adjectives_from(tiles[start..at], terms), mood }
        unmatched = unmatched_in(tiles[..at], start, terms)
        var term = Term { thing, link, link_at, start, first_noun: at, head: at, unmatched }
        if term.shares_adjectives() {
          term.thing.adjectives = terms[terms.size - 1].thing.adjectives
        }

        terms.push(term)
        link = :beside
        link_at = none
      }
      :mark(_) => panic("a phrase has no marks inside it")
    }

    start = at + 1
  }

  terms
}

fn mark_at(tiles: [Tile], at: Int) -> Mark? {
  if tiles.get(at) is some(:mark(mark)) { mark } else { none }
}

pub fn parse(tiles: [Tile]) -> List<Phrase> {
  // Every run has a reading.
  claim never panics
  claim terminates

  // The phrases are exactly the stretches between the marks.
  claim result.size > 0 and result[0].start == 0 and result[result.size - 1].end == tiles.size
  claim every i in 1..result.size {
    result[i].start == result[i - 1].end + 1 and result[i - 1].mark is not none
  }

  claim every phrase in result { is_fenced(phrase, tiles) }

  var phrases = List<Phrase>(), start = 0
  for end in 0..=tiles.size {
    // A phrase that has been closed is never touched again.
    invariant every phrase in phrases { is_fenced(phrase, tiles) }

    mark = mark_at(tiles, end)
    if mark is none and end < tiles.size { continue }
    phrases.push(Phrase { start, end, mark, terms: read_terms(tiles[start..end], mood_of(mark)) })
    start = end + 1
  }

  phrases
}

// The phrase has no mark inside it, and was read from its own tiles and its closing mark alone.
spec fn is_fenced(phrase: Phrase, tiles: [Tile]) -> Bool {
  0 <= phrase.start <= phrase.end <= tiles.size
    and (every at in phrase.start..phrase.end { tiles[at] is not :mark(_) })
    and phrase.mark == mark_at(tiles, phrase.end)
    and phrase.terms == read_terms(tiles[phrase.start..phrase.end], mood_of(phrase.mark))
}

pub proof fn same_tiles_same_reading(here: [Tile], there: [Tile]) {
  claim if here == there { parse(here) == parse(there) }
}

// Each adjective that a thing has was laid before its noun, with no comma between the two.
pub proof fn no_adjective_crosses_a_comma(tiles: [Tile]) {
  claim every phrase in parse(tiles) {
    every term in phrase.terms {
      every word in term.thing.adjectives { reaches(word, phrase.start + term.head, tiles) }
    }
  }
}

spec fn reaches(word: Adjective, noun_at: Int, tiles: [Tile]) -> Bool {
  noun_at < tiles.size and any at in 0..noun_at {
    tiles[at] == :adjective(word)
      and every between in at..noun_at { tiles[between] != :mark(:comma) }
  }
}

// Whether the word at this position in the run is a "matching" that has a noun, but no color.
pub fn Phrase.is_unmatched(self, at: Int) -> Bool {
  @terms.any(term => term.unmatched.has(at - @start))
}

// Whether the word at this position in the run belongs to the phrase, but builds nothing.
pub fn Phrase.is_idle(self, at: Int) -> Bool {
  if @is_unmatched(at) { return true }
  offset = at - @start
  @start <= at < @end
    and not @terms.any(term => term.start <= offset <= term.head or term.link_at == offset)
}
