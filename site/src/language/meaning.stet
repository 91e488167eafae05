// What a run of tiles means: which things there are, and how they stand to each other. A wish is a
// meaning too, so granting one never compares words.
import ./grammar { Phrase }
import ./things { Thing }
import ./words { Link }

// A thing in its place.
pub data Entity {
  thing: Thing,
  // The position of its noun in the run.
  at: Int,
  phrase: Size,
  // Things that are joined by "and" are one group, and have one link.
  group: Int,
  link: Link,
  is_before_comma: Bool,
}

pub fn meaning_of(phrases: [Phrase]) -> List<Entity> {
  // Each thing is just as the grammar read it, so no adjective can cross a comma here either.
  claim every entity in result {
    entity.phrase < phrases.size and any term in phrases[entity.phrase].terms {
      entity.thing == term.thing and entity.at == phrases[entity.phrase].start + term.head
    }
  }

  var entities = List<Entity>()
  for index, phrase in phrases {
    var group = 0, link = Link.beside
    for term in phrase.terms {
      if term.link != :plus {
        group += 1
        link = term.link
      }

      entities.push(Entity {
        thing: term.thing,
        at: phrase.start + term.head,
        phrase: index,
        group,
        link,
        is_before_comma: phrase.mark == :comma,
      })
    }
  }

  entities
}

// What the tiles say outright. A link picks up everything before it in its phrase, and a comma
// makes neighbors of the things on its two sides.
fn stated_link(a: Entity, b: Entity) -> Link? {
  if a.phrase == b.phrase and a.group < b.group { return b.link }
  if a.phrase == b.phrase and a.group == b.group { return :beside }
  if a.phrase + 1 == b.phrase and a.is_before_comma { return :beside }
  none
}

// Whether "a link b" is true, however it was put.
pub fn holds(a: Entity, link: Link, b: Entity) -> Bool {
  (forward, backward) = (stated_link(a, b), stated_link(b, a))
  match link {
    :upon | :inside => forward == link
    :over => forward == :over or forward == :upon or backward == :under
    :under => forward == :under or backward == :over or backward == :upon
    :beside | :plus => forward == :beside or backward == :beside
  }
}

pub proof fn links_agree(a: Entity, b: Entity) {
  claim holds(a, :under, b) == holds(b, :over, a)
  claim holds(a, :beside, b) == holds(b, :beside, a)
  claim not (holds(a, :under, b) and holds(a, :over, b))
  claim every link: Link {
    if a.phrase != b.phrase and holds(a, link, b) { link is :beside | :plus }
  }
}

// A cast gives each of the wish's first few things a built thing of its own to play it, so that
// all that the wish says about them is true.
spec fn is_cast(cast: [Int], wish: [Entity], built: [Entity]) -> Bool {
  cast.size <= wish.size
    and (every actor in cast { 0 <= actor < built.size })
    and every i in 0..cast.size {
      built[cast[i]].thing.counts_as(wish[i].thing) and every j in 0..i {
        cast[i] != cast[j] and keeps_links(wish[i], wish[j], built[cast[i]], built[cast[j]])
      }
    }
}

// Whether a and b stand to each other in every way that their parts do.
fn keeps_links(part_a: Entity, part_b: Entity, a: Entity, b: Entity) -> Bool {
  claim result == every link: Link {
    (holds(a, link, b) or not holds(part_a, link, part_b))
      and (holds(b, link, a) or not holds(part_b, link, part_a))
  }

  Link.all.all(link => holds(a, link, b) or not holds(part_a, link, part_b))
    and Link.all.all(link => holds(b, link, a) or not holds(part_b, link, part_a))
}

fn can_play_next(actor: Int, cast: [Int], wish: [Entity], built: [Entity]) -> Bool {
  proved require cast.size < wish.size and 0 <= actor < built.size
  proved require every other in cast { 0 <= other < built.size }
  claim result
    == (built[actor].thing.counts_as(wish[cast.size].thing) and every j in 0..cast.size {
      actor != cast[j] and keeps_links(wish[cast.size], wish[j], built[actor], built[cast[j]])
    })

  part = wish[cast.size]
  if not built[actor].thing.counts_as(part.thing) { return false }
  for i, other in cast {
    if actor == other or not keeps_links(part, wish[i], built[actor], built[other]) { return false }
  }

  true
}

// Tries every way of filling the rest of a cast.
fn finish_cast(cast: [Int], wish: [Entity], built: [Entity]) -> List<Int>? {
  proved require is_cast(cast, wish, built)
  claim if result is some(whole) { completes(whole, cast, wish, built) }
  claim if result is none {
    every whole: List<Int> { not completes(whole, cast, wish, built) }
  }

  if cast.size == wish.size { return cast }
  for actor in 0..built.size {
    invariant every whole: List<Int> {
      if completes(whole, cast, wish, built) { whole[cast.size] >= actor }
    }

    if not can_play_next(actor, cast, wish, built) { continue }
    if finish_cast(cast + [actor], wish, built) is some(whole) { return whole }
  }

  none
}

spec fn completes(whole: [Int], cast: [Int], wish: [Entity], built: [Entity]) -> Bool {
  cast.size <= whole.size
    and whole.size == wish.size
    and is_cast(whole, wish, built)
    and every i in 0..cast.size { whole[i] == cast[i] }
}

// Whether the wish is true of what's built, with `lead` as the first thing that it names.
pub fn comes_true(wish: [Entity], built: [Entity], lead: Int) -> Bool {
  require 0 <= lead < built.size
  claim result == any cast: List<Int> {
    cast.size == wish.size and cast.first() == lead and is_cast(cast, wish, built)
  }

  if wish.is_empty() { return false }
  can_play_next(lead, [], wish, built) and finish_cast([lead], wish, built) is not none
}
