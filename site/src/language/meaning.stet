// What a run of tiles means: which things there are, and how they stand to each other. A wish is a
// meaning too, so granting one never compares words.
import ./grammar { Phrase, Term }
import ./things { Thing }
import ./words { Link }

// A thing in its place.
pub data Entity {
  thing: Thing,
  // The position of its noun in the run.
  at: Int,
  phrase: Size,
  // Things that are joined by "and" are one group, and have one link.
  group: Int,
  link: Link,
  is_before_comma: Bool,
}

spec fn count_terms(phrases: [Phrase]) -> Int { phrases.sum(phrase => phrase.terms.size) }

// The link that leads to the last of these terms, looking back past any "and".
spec fn last_link(terms: [Term]) -> Link {
  last = terms.last() else return :beside
  if last.link == :plus { last_link(terms[..terms.size - 1]) } else { last.link }
}

// The entity is the term at this place in its phrase, with nothing added or left out.
spec fn stands_for(entity: Entity, phrases: [Phrase], place: Int) -> Bool {
  phrase = phrases.get(entity.phrase) else return false
  term = phrase.terms.get(place) else return false
  entity.thing == term.thing
    and entity.at == phrase.start + term.head
    and entity.group == phrase.terms[..place + 1].count(it => it.link != :plus)
    and entity.link == last_link(phrase.terms[..place + 1])
    and entity.is_before_comma == (phrase.mark == :comma)
}

spec fn has_term(entities: [Entity], phrases: [Phrase], index: Int, place: Int) -> Bool {
  0 <= index < phrases.size
    and entities.get(count_terms(phrases[..index]) + place) is some(entity)
    and entity.phrase == index
    and stands_for(entity, phrases, place)
}

spec fn has_phrase(entities: [Entity], phrases: [Phrase], index: Int) -> Bool {
  0 <= index < phrases.size
    and every place in 0..phrases[index].terms.size { has_term(entities, phrases, index, place) }
}

pub fn meaning_of(phrases: [Phrase]) -> List<Entity> {
  // Each thing is just as the grammar read it, so no adjective can cross a comma here either.
  claim every entity in result {
    entity.phrase < phrases.size and any term in phrases[entity.phrase].terms {
      entity.thing == term.thing and entity.at == phrases[entity.phrase].start + term.head
    }
  }

  // Every term is here, once and in its order.
  claim result.size == count_terms(phrases)
  claim every index in 0..phrases.size { has_phrase(result, phrases, index) }

  var entities = List<Entity>()
  for index, phrase in phrases {
    invariant entities.size == count_terms(phrases[..index])

    // The phrases that are done stay where they were put.
    invariant every done in 0..index { has_phrase(entities, phrases, done) }

    var group = 0, link = Link.beside
    for place, term in phrase.terms {
      invariant every done in 0..place { has_term(entities, phrases, index, done) }
      invariant group == phrase.terms[..place].count(it => it.link != :plus)
      invariant link == last_link(phrase.terms[..place])

      if term.link != :plus {
        group += 1
        link = term.link
      }

      entities.push(Entity {
        thing: term.thing,
        at: phrase.start + term.head,
        phrase: index,
        group,
        link,
        is_before_comma: phrase.mark == :comma,
      })
    }
  }

  entities
}

// What the tiles say outright. A link picks up everything before it in its phrase, and a comma
// makes neighbors of the things on its two sides.
fn stated_link(a: Entity, b: Entity) -> Link? {
  if a.phrase == b.phrase and a.group < b.group { return b.link }
  if a.phrase == b.phrase and a.group == b.group { return :beside }
  if a.phrase + 1 == b.phrase and a.is_before_comma { return :beside }
  none
}

// Whether "a link b" is true, however it was put.
pub fn holds(a: Entity, link: Link, b: Entity) -> Bool {
  (forward, backward) = (stated_link(a, b), stated_link(b, a))
  match link {
    :upon | :inside => forward == link
    :over => forward == :over or forward == :upon or backward == :under
    :under => forward == :under or backward == :over or backward == :upon
    :beside | :plus => forward == :beside or backward == :beside
  }
}

pub proof fn links_agree(a: Entity, b: Entity) {
  claim holds(a, :under, b) == holds(b, :over, a)
  claim holds(a, :beside, b) == holds(b, :beside, a)
  claim holds(a, :plus, b) == holds(a, :beside, b)
  claim not (holds(a, :under, b) and holds(a, :over, b))
  claim every link: Link {
    if a.phrase != b.phrase and holds(a, link, b) { link is :beside | :plus }
  }
}

// Within a phrase, a thing stands to a later one as the last link between them says, leaving out
// "and". With no such link they're side by side. Nothing else is true of the two.
pub proof fn links_in_a_phrase(phrases: [Phrase], a: Entity, i: Int, b: Entity, j: Int) {
  require stands_for(a, phrases, i) and stands_for(b, phrases, j) and a.phrase == b.phrase and i < j

  spec said = last_link(phrases[a.phrase].terms[i + 1..j + 1])
  claim holds(a, :upon, b) == (said == :upon) and not holds(b, :upon, a)
  claim holds(a, :inside, b) == (said == :inside) and not holds(b, :inside, a)
  claim holds(a, :over, b) == (said is :over | :upon) and holds(b, :over, a) == (said == :under)
  claim holds(a, :beside, b) == (said == :beside)

  terms = phrases[a.phrase].terms
  last_link_of_joined(terms[..i + 1], terms[i + 1..j + 1])
}

proof fn last_link_of_joined(early: [Term], late: [Term]) {
  claim if late.count(it => it.link != :plus) == 0 {
    last_link(late) == :beside
  } else {
    last_link(early + late) == last_link(late)
  }

  if late.size > 0 { last_link_of_joined(early, late[..late.size - 1]) }
}

// Things in different phrases are neighbors exactly when a single comma parts them.
pub proof fn only_a_comma_makes_neighbors(phrases: [Phrase], a: Entity, i: Int, b: Entity, j: Int) {
  require stands_for(a, phrases, i) and stands_for(b, phrases, j) and a.phrase < b.phrase
  claim holds(a, :beside, b) == (b.phrase == a.phrase + 1 and phrases[a.phrase].mark == :comma)
}

// Whether a wish asks for "a link b". One for "cat and dog" asks for both, however they stand.
fn asks(a: Entity, link: Link, b: Entity) -> Bool {
  holds(a, link, b) and not (a.phrase == b.phrase and a.group == b.group)
}

// A wish asks for every link that its words state, but between things that only "and" joins.
pub proof fn links_asked_for(phrases: [Phrase], a: Entity, i: Int, b: Entity, j: Int) {
  require stands_for(a, phrases, i)
    and stands_for(b, phrases, j)
    and (a.phrase != b.phrase or i < j)

  spec is_list =
    a.phrase == b.phrase and phrases[a.phrase].terms[i + 1..j + 1].all(it => it.link == :plus)
  claim every link: Link {
    asks(a, link, b) == (holds(a, link, b) and not is_list)
      and asks(b, link, a) == (holds(b, link, a) and not is_list)
  }

  // Each link but "and" starts a group.
  if a.phrase == b.phrase {
    prove b.group - a.group == phrases[a.phrase].terms[i + 1..j + 1].count(it => it.link != :plus)
    prove is_list == (a.group == b.group)
  }
}

// A cast gives each of the wish's first few things a built thing of its own to play it, so that
// all that the wish asks of them is true.
spec fn is_cast(cast: [Int], wish: [Entity], built: [Entity]) -> Bool {
  cast.size <= wish.size
    and (every actor in cast { 0 <= actor < built.size })
    and every i in 0..cast.size {
      built[cast[i]].thing.counts_as(wish[i].thing) and every j in 0..i {
        cast[i] != cast[j] and keeps_links(wish[i], wish[j], built[cast[i]], built[cast[j]])
      }
    }
}

// Whether a and b stand to each other in every way that's asked of their parts.
fn keeps_links(part_a: Entity, part_b: Entity, a: Entity, b: Entity) -> Bool {
  claim result == every link: Link {
    (holds(a, link, b) or not asks(part_a, link, part_b))
      and (holds(b, link, a) or not asks(part_b, link, part_a))
  }

  Link.all.all(link => holds(a, link, b) or not asks(part_a, link, part_b))
    and Link.all.all(link => holds(b, link, a) or not asks(part_b, link, part_a))
}

fn can_play_next(actor: Int, cast: [Int], wish: [Entity], built: [Entity]) -> Bool {
  proved require cast.size < wish.size and 0 <= actor < built.size
  proved require every other in cast { 0 <= other < built.size }
  claim result
    == (built[actor].thing.counts_as(wish[cast.size].thing) and every j in 0..cast.size {
      actor != cast[j] and keeps_links(wish[cast.size], wish[j], built[actor], built[cast[j]])
    })

  part = wish[cast.size]
  if not built[actor].thing.counts_as(part.thing) { return false }
  for i, other in cast {
    if actor == other or not keeps_links(part, wish[i], built[actor], built[other]) { return false }
  }

  true
}

// Tries every way of filling the rest of a cast.
fn finish_cast(cast: [Int], wish: [Entity], built: [Entity]) -> List<Int>? {
  proved require is_cast(cast, wish, built)
  claim if result is some(whole) { completes(whole, cast, wish, built) }
  claim if result is none {
    every whole: List<Int> { not completes(whole, cast, wish, built) }
  }

  if cast.size == wish.size { return cast }
  for actor in 0..built.size {
    invariant every whole: List<Int> {
      if completes(whole, cast, wish, built) { whole[cast.size] >= actor }
    }

    if not can_play_next(actor, cast, wish, built) { continue }
    if finish_cast(cast + [actor], wish, built) is some(whole) { return whole }
  }

  none
}

spec fn completes(whole: [Int], cast: [Int], wish: [Entity], built: [Entity]) -> Bool {
  cast.size <= whole.size
    and whole.size == wish.size
    and is_cast(whole, wish, built)
    and every i in 0..cast.size { whole[i] == cast[i] }
}

// Whether the wish is true of what's built, with `lead` as the first thing that it names.
pub fn comes_true(wish: [Entity], built: [Entity], lead: Int) -> Bool {
  require 0 <= lead < built.size
  claim result == any cast: List<Int> {
    cast.size == wish.size and cast.first() == lead and is_cast(cast, wish, built)
  }

  if wish.is_empty() { return false }
  can_play_next(lead, [], wish, built) and finish_cast([lead], wish, built) is not none
}
