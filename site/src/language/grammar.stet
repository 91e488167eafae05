// Reads a run of tiles.
//
//     run    = phrase, { mark, phrase }
//     phrase = term, { [link], term }
//     term   = { adjective }, noun, { noun }
//
// Every run has exactly one reading. A word that fits nowhere is left idle, and builds nothing.
import ./things { Mood, Thing, mood_of }
import ./words { Adjective, Link, Mark, Tile }

// The words for one thing. Positions count from the start of its phrase.
pub data Term {
  thing: Thing,
  // How everything earlier in the phrase stands to it, and the tile that says so, if any does.
  link: Link,
  link_at: Int?,
  start: Int,
  first_noun: Int,
  // Its last noun, which is the one that gets built.
  head: Int,
}

// The words from one mark to the next.
pub data Phrase { start: Int, end: Int, terms: List<Term>, mark: Mark? }

// In "red cat and dog", the dog has no adjectives of its own, and so it shares the cat's.
pub fn Term.shares_adjectives(self) -> Bool { @link == :plus and @start == @first_noun }

fn read_terms(tiles: [Tile], mood: Mood) -> List<Term> {
  // Nothing is built that wasn't laid, and nothing has an adjective that wasn't laid before it.
  claim every term in result {
    0 <= term.head < tiles.size
      and tiles[term.head] == :noun(term.thing.noun)
      and every word in term.thing.adjectives {
        any at in 0..term.head { tiles[at] == :adjective(word) }
      }
  }

  var terms = List<Term>(), waiting = List<Adjective>()
  var link = Link.beside, link_at: Int? = none
  for at, tile in tiles {
    match tile {
      :adjective(adjective) => waiting.push(adjective)
      :link(word) => {
        waiting.clear()
        if not terms.is_empty() {
          link = word
          link_at = at
        }
      }
      :noun(noun) if terms.last()?.head == at - 1 => {
        edit term = terms[terms.size - 1]
        term.thing.purposes.push(replace(edit term.thing.noun, noun))
        term.head = at
      }
      :noun(noun) => {
        thing = Thing { noun, adjectives: waiting, mood }
        var term = Term { thing, link, link_at, start: at - waiting.size, first_noun: at, head: at }
        if term.shares_adjectives() {
          term.thing.adjectives = terms[terms.size - 1].thing.adjectives
        }

        terms.push(term)
        waiting.clear()
        link = :beside
        link_at = none
      }
      :mark(_) => panic("a phrase has no marks inside it")
    }
  }

  terms
}

fn mark_at(tiles: [Tile], at: Int) -> Mark? {
  if tiles.get(at) is some(:mark(mark)) { mark } else { none }
}

pub fn parse(tiles: [Tile]) -> List<Phrase> {
  // The phrases are exactly the stretches between the marks.
  claim result.size > 0 and result[0].start == 0 and result[result.size - 1].end == tiles.size
  claim every i in 1..result.size {
    result[i].start == result[i - 1].end + 1 and result[i - 1].mark is not none
  }

  claim every phrase in result { is_fenced(phrase, tiles) }

  var phrases = List<Phrase>(), start = 0
  for end in 0..=tiles.size {
    invariant every at in start..end { tiles[at] is not :mark(_) }

    // A phrase that has been closed is never touched again.
    invariant every phrase in phrases { is_fenced(phrase, tiles) }

    mark = mark_at(tiles, end)
    if mark is none and end < tiles.size { continue }
    phrases.push(Phrase { start, end, mark, terms: read_terms(tiles[start..end], mood_of(mark)) })
    start = end + 1
  }

  phrases
}

// The phrase has no mark inside it, and was read from its own tiles and its closing mark alone.
spec fn is_fenced(phrase: Phrase, tiles: [Tile]) -> Bool {
  0 <= phrase.start <= phrase.end <= tiles.size
    and (every at in phrase.start..phrase.end { tiles[at] is not :mark(_) })
    and phrase.mark == mark_at(tiles, phrase.end)
    and phrase.terms == read_terms(tiles[phrase.start..phrase.end], mood_of(phrase.mark))
}

pub proof fn same_tiles_same_reading(here: [Tile], there: [Tile]) {
  claim if here == there { parse(here) == parse(there) }
}

// Each adjective that a thing has was laid before its noun, with no comma between the two.
pub proof fn no_adjective_crosses_a_comma(tiles: [Tile]) {
  claim every phrase in parse(tiles) {
    every term in phrase.terms {
      every word in term.thing.adjectives { reaches(word, phrase.start + term.head, tiles) }
    }
  }
}

spec fn reaches(word: Adjective, noun_at: Int, tiles: [Tile]) -> Bool {
  noun_at < tiles.size and any at in 0..noun_at {
    tiles[at] == :adjective(word)
      and every between in at..noun_at { tiles[between] != :mark(:comma) }
  }
}

// Whether the word at this position in the run belongs to the phrase, but has no part in it.
pub fn Phrase.is_idle(self, at: Int) -> Bool {
  offset = at - @start
  @start <= at < @end
    and not @terms.any(term => term.start <= offset <= term.head or term.link_at == offset)
}
