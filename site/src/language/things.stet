// A thing is what one noun builds, with all that's been said about it.
import ./words { Adjective, Mark, Noun }

pub type Mood = plain | festive | ghostly

// The mark that ends a phrase sets the mood of everything in it.
pub fn mood_of(mark: Mark?) -> Mood {
  claim (result == :festive) == (mark == :exclamation)
    and (result == :ghostly) == (mark == :question)

  match mark {
    some(:exclamation) => :festive
    some(:question) => :ghostly
    else => :plain
  }
}

pub data Thing {
  noun: Noun,
  // The nouns that come just before it, as "duck" does in "duck house".
  purposes: List<Noun> = [],
  adjectives: List<Adjective> = [],
  mood: Mood = :plain,
}

pub fn Thing.has(self, adjective: Adjective) -> Bool { @adjectives.has(adjective) }

// Steps away from the ordinary size.
pub type Stature = Int where -2 <= it <= 2

spec fn Thing.growth(self) -> Int {
  @adjectives.count(word => word == :giant) - @adjectives.count(word => word == :tiny)
}

pub fn Thing.stature(self) -> Stature {
  claim result == max(-2, min(2, @growth()))

  (@adjectives.count(word => word == :giant) - @adjectives.count(word => word == :tiny)).clamp(
    -2,
    2,
  )
}

pub fn Thing.is_giant(self) -> Bool { @stature() > 0 }
pub fn Thing.is_tiny(self) -> Bool { @stature() < 0 }

pub type Paint = red | yellow | blue | orange | green | purple | brown

table mix(red: Bool, yellow: Bool, blue: Bool) -> Paint? {
  false | false | false => none
  true  | false | false => :red
  false | true  | false => :yellow
  false | false | true  => :blue
  true  | true  | false => :orange
  false | true  | true  => :green
  true  | false | true  => :purple
  true  | true  | true  => :brown
}

// Whether there's red, yellow and blue in a thing's adjectives, or in a paint.
spec fn Thing.primaries(self) -> (Bool, Bool, Bool) {
  (
    @adjectives.has(:red),
    @adjectives.any(word => word is :yellow | :green),
    @adjectives.any(word => word is :blue | :green),
  )
}

spec fn primaries_in(paint: Paint?) -> (Bool, Bool, Bool) {
  (
    paint is some(:red | :orange | :purple | :brown),
    paint is some(:yellow | :orange | :green | :brown),
    paint is some(:blue | :green | :purple | :brown),
  )
}

// Colors mix as paints do. A thing with no paint keeps its own colors.
pub fn Thing.paint(self) -> Paint? {
  claim primaries_in(result) == @primaries()

  mix(@has(:red), @has(:yellow) or @has(:green), @has(:blue) or @has(:green))
}

const color_words: List<Adjective> = [:red, :yellow, :blue, :green]

// The adjectives that its paint is mixed from, once each.
pub fn Thing.colors(self) -> List<Adjective> { color_words.filter(word => @has(word)) }

// Whether this is all that `wanted` is. It may be more besides: a red boat is still a boat.
pub fn Thing.counts_as(self, wanted: Thing) -> Bool {
  claim if self == wanted { result }
  claim if result { @noun == wanted.noun }
  claim if result and wanted.is_giant() { @has(:giant) }
  claim if result and wanted.has(:red) { @has(:red) }

  // It falls short only by lacking something that was asked for.
  spec lacks_owner = wanted.purposes.last() is some(owner) and @purposes.last() != owner
  spec lacks_size = wanted.growth() > 0 >= @growth() or wanted.growth() < 0 <= @growth()
  spec lacks_color =
    wanted.primaries() != (false, false, false) and @primaries() != wanted.primaries()
  spec lacks_mood = wanted.mood != :plain and @mood != wanted.mood
  spec lacks_quality = any word in wanted.adjectives {
    not is_size(word) and not is_color(word) and not @adjectives.has(word)
  }

  claim result
    == not (@noun != wanted.noun
      or lacks_owner
      or lacks_size
      or lacks_color
      or lacks_mood
      or lacks_quality)

  @noun == wanted.noun
    and (wanted.purposes.is_empty() or @purposes.last() == wanted.purposes.last())
    and (@is_giant() or not wanted.is_giant())
    and (@is_tiny() or not wanted.is_tiny())
    and (wanted.paint() is none or @paint() == wanted.paint())
    and (wanted.mood == :plain or @mood == wanted.mood)
    and qualities.all(quality => @has(quality) or not wanted.has(quality))
}

// The adjectives that neither mix nor cancel.
pub const qualities: List<Adjective> = [:wonky, :snowy, :glowing, :flying]

spec fn is_size(word: Adjective) -> Bool { word is :giant | :tiny }
pub spec fn is_color(word: Adjective) -> Bool { word is :red | :yellow | :blue | :green }

// A thing still counts with one more adjective anywhere among its own, unless that's a size or a
// color, and a size or a color was asked for.
pub proof fn an_extra_adjective_does_no_harm(thing: Thing, richer: Thing, at: Int, wanted: Thing) {
  require 0 <= at < richer.adjectives.size
  require thing.adjectives == richer.adjectives[..at] + richer.adjectives[at + 1..]
  require thing == Thing { ..richer, adjectives: thing.adjectives } and thing.counts_as(wanted)
  claim richer.counts_as(wanted)
    or (is_size(richer.adjectives[at]) and wanted.adjectives.any(word => is_size(word)))
    or (is_color(richer.adjectives[at]) and wanted.adjectives.any(word => is_color(word)))
}

// Nor does it matter who a thing is for, or what its mood is, if that wasn't asked.
pub proof fn an_owner_or_a_mood_does_no_harm(
  thing: Thing,
  wanted: Thing,
  purposes: List<Noun>,
  mood: Mood,
) {
  require thing.counts_as(wanted)
  claim if wanted.purposes.is_empty() { Thing { ..thing, purposes }.counts_as(wanted) }
  claim if wanted.mood == :plain { Thing { ..thing, mood }.counts_as(wanted) }
}

pub proof fn adjectives_count_in_any_order(
  thing: Thing,
  adjectives: List<Adjective>,
  wanted: Thing,
) {
  require is_permutation(adjectives, thing.adjectives)
  claim Thing { ..thing, adjectives }.counts_as(wanted) == thing.counts_as(wanted)
}

// It's the paint that counts, however a thing came by the words that it's mixed from.
pub proof fn the_same_paint_counts_the_same(
  thing: Thing,
  adjectives: List<Adjective>,
  wanted: Thing,
) {
  require Thing { ..thing, adjectives }.paint() == thing.paint()
  require every word: Adjective {
    is_color(word) or adjectives.count(it => it == word) == thing.adjectives.count(it => it == word)
  }

  claim Thing { ..thing, adjectives }.counts_as(wanted) == thing.counts_as(wanted)

  prove Thing { ..thing, adjectives }.growth() == thing.growth()
  prove every word in qualities { adjectives.has(word) == thing.has(word) }
}
