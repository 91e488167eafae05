import ./grammar { parse }
import ./meaning { meaning_of }
import ./words { Link, spell }

fn retold(text: Str) -> List<Text> { parse(spell(text)).map(retell) }

expect retold("giant duck house") == ["a mansion for a duck"]
expect retold("giant duck, house") == ["a giant duck", "a cottage"]
expect retold("giant, duck house") == ["", "a cottage for a duck"]
expect retold("blue yellow house") == ["a greenhouse"]

expect retold("red yellow cat and dog in flying boat")
  == ["an orange cat and an orange dog in an airship"]

expect retold("giant glowing giant tower") == ["a colossal glowing castle"]
expect retold("cat duck boat tiny tiny moon") == ["a boat for a duck for a cat beside a teeny moon"]
expect retold("dog! whale? red!") == ["a dog, having a party", "a whale, perhaps", "", ""]

expect advice(spell("cat on hill")) is none
expect advice(spell("cat on, hill")) == "“on” needs a thing on each side."

expect retold("tiny cat in tree and whale in teapot")
  == ["a kitten in a tree and a whale, all in a teapot"]

expect retold("cat and dog in boat") == ["a cat and a dog in a boat"]
expect retold("cat in boat and tree") == ["a cat in a boat and a tree"]

// A missing link is retold as "beside", so it counts as a link here too.
test "“all” comes just after each group of several things that has a link on both sides" (
  links: List<Link?>,
) {
  phrases = parse(spell("red cat" + links.map(link => " {link?.word else ""} red cat").join("")))
  meaning = meaning_of(phrases)
  var expected = "a red cat"
  for index in 1..meaning.size {
    (before, entity) = (meaning[index - 1], meaning[index])
    if entity.group == before.group {
      expected += " and a red cat"
      continue
    }

    is_several = meaning.count(it => it.group == before.group) > 1
    if is_several and before.group != meaning[0].group { expected += ", all" }
    expected += " {entity.link.word} a red cat"
  }

  expect phrases.map(retell) == [expected]
}
