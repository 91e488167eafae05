// A thing is what one noun builds, with all that's been said about it.
import ./words { Adjective, Mark, Noun }

pub type Mood = plain | festive | ghostly

// The mark that ends a phrase sets the mood of everything in it.
pub fn mood_of(mark: Mark?) -> Mood {
  match mark {
    some(:exclamation) => :festive
    some(:question) => :ghostly
    else => :plain
  }
}

pub data Thing {
  noun: Noun,
  // The nouns that come just before it, as "duck" does in "duck house".
  purposes: List<Noun> = [],
  adjectives: List<Adjective> = [],
  mood: Mood = :plain,
}

pub fn Thing.has(self, adjective: Adjective) -> Bool { @adjectives.has(adjective) }

// Steps away from the ordinary size.
pub type Stature = Int where -2 <= it <= 2

pub fn Thing.stature(self) -> Stature {
  (@adjectives.count(word => word == :giant) - @adjectives.count(word => word == :tiny)).clamp(
    -2,
    2,
  )
}

pub fn Thing.is_giant(self) -> Bool { @stature() > 0 }
pub fn Thing.is_tiny(self) -> Bool { @stature() < 0 }

pub type Paint = red | yellow | blue | orange | green | purple | brown

table mix(red: Bool, yellow: Bool, blue: Bool) -> Paint? {
  false | false | false => none
  true  | false | false => :red
  false | true  | false => :yellow
  false | false | true  => :blue
  true  | true  | false => :orange
  false | true  | true  => :green
  true  | false | true  => :purple
  true  | true  | true  => :brown
}

// Colors mix as paints do. A thing with no paint keeps its own colors.
pub fn Thing.paint(self) -> Paint? {
  mix(@has(:red), @has(:yellow) or @has(:green), @has(:blue) or @has(:green))
}

// Whether this is all that `wanted` is. It may be more besides: a red boat is still a boat.
pub fn Thing.counts_as(self, wanted: Thing) -> Bool {
  claim if self == wanted { result }
  claim if result { @noun == wanted.noun }
  claim if result and wanted.is_giant() { @has(:giant) }
  claim if result and wanted.has(:red) { @has(:red) }

  @noun == wanted.noun
    and (wanted.purposes.is_empty() or @purposes.last() == wanted.purposes.last())
    and (@is_giant() or not wanted.is_giant())
    and (@is_tiny() or not wanted.is_tiny())
    and (wanted.paint() is none or @paint() == wanted.paint())
    and (wanted.mood == :plain or @mood == wanted.mood)
    and qualities.all(quality => @has(quality) or not wanted.has(quality))
}

// The adjectives that neither mix nor cancel.
pub const qualities: List<Adjective> = [:wonky, :snowy, :glowing, :flying]
