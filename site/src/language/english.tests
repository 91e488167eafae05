import ./grammar { parse }
import ./meaning { meaning_of }
import ./words { Link, spell }

fn retold(text: Str) -> List<Text> { parse(spell(text)).map(retell) }

expect retold("giant duck house") == ["a mansion for a duck"]
expect retold("giant duck, house") == ["a giant duck", "a cottage"]
expect retold("giant, duck house") == ["", "a cottage for a duck"]
expect retold("blue yellow house") == ["a greenhouse"]

expect retold("red yellow cat and dog in flying boat")
  == ["an orange cat and an orange dog in an airship"]

expect retold("giant glowing giant tower") == ["a colossal glowing castle"]
expect retold("cat duck boat tiny tiny moon") == ["a boat for a duck for a cat beside a teeny moon"]
expect retold("dog! whale? red!") == ["a dog, having a party", "a whale, perhaps", "", ""]

expect advice(spell("cat on hill")) is none
expect advice(spell("cat on, hill")) == "“on” needs a thing on each side."

expect retold("tiny cat in tree and whale in teapot")
  == ["a kitten in a tree and a whale, all in a teapot"]

expect retold("cat and dog in boat") == ["a cat and a dog in a boat"]
expect retold("cat in boat and tree") == ["a cat in a boat and a tree"]

// A missing link is retold as "beside", so it counts as a link here too.
test "“all” comes just after each group of several things that has a link on both sides" (
  links: List<Link?>,
) {
  phrases = parse(spell("red cat" + links.map(link => " {link?.word else ""} red cat").join("")))
  meaning = meaning_of(phrases)
  var expected = "a red cat"
  for index in 1..meaning.size {
    (before, entity) = (meaning[index - 1], meaning[index])
    if entity.group == before.group {
      expected += " and a red cat"
      continue
    }

    is_several = meaning.count(it => it.group == before.group) > 1
    if is_several and before.group != meaning[0].group { expected += ", all" }
    expected += " {entity.link.word} a red cat"
  }

  expect phrases.map(retell) == [expected]
}

fn said(text: Str) -> Text { retold(text).join(" · ") }

test "“matching” takes the nearest color, and the English names the one that results" {
  (text, english) = each(
    (
      "red house beside matching boat under bridge",
      "a red cottage beside a red boat under a bridge",
    ),
    ("giant red blue dog on matching mill", "a giant purple dog on a purple mill"),
    ("blue pond beside red matching mill", "a blue pond beside a purple mill"),
    (
      "blue pond beside matching red boat under bridge",
      "a blue pond beside a purple boat under a bridge",
    ),
    (
      "red cat on blue boat beside duck on matching house",
      "a red cat on a blue boat beside a duck on a blue cottage",
    ),
    (
      "green tree beside matching house on matching cloud",
      "a green tree beside a greenhouse on a green cloud",
    ),
    ("red boat under matching cat and dog", "a red boat under a red cat and a red dog"),
    ("giant red cat and matching dog", "a red lion and a red dog"),
    (
      "red cat on blue matching dog on matching matching mill",
      "a red cat on a purple dog on a purple mill",
    ),
    ("red duck matching house", "a red duck beside a red cottage"),
    ("duck on matching house", "a duck on a cottage"),
    ("giant cat and matching dog", "a lion and a dog"),
    ("cat red on matching dog on blue boat", "a cat on a dog on a blue boat"),
  )
  expect said(text) == english
}

test "“matching” takes no color from beyond a mark" {
  expect said("red boat, matching house") == "a red boat · a cottage"
  expect said("red boat, blue cat on matching house") == "a red boat · a blue cat on a blue cottage"
  expect retold("red boat {each(".", "!", "?")} matching house")[1] == "a cottage"
}

test "an idle “matching” asks for a noun if it has none, and otherwise for a color" {
  expect advice(
    spell(each("duck on matching house", "red matching house", "red boat, matching house"))
  ) == "“matching” needs a colored thing before it."
  expect advice(
    spell(each("red boat matching", "matching", "duck matching on hill", "matching, cat"))
  ) == "“matching” needs a noun after it."
  expect advice(spell("red boat on red matching house")) is none
}
