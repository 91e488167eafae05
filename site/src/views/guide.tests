import test_tabs { css }
import ../art/pictures { picture_of_phrase }
import ../art/shapes { Opening, shape_of }
import ../helpers { open_still_tab }

with test_tabs

test "in the Guide, the giant duck towers over its cottage" {
  tab = open_still_tab()
  tab.click("Guide")
  duck = tab.bounding_box(css(".examples li:nth-child(2) .a-duck"))
  cottage = tab.bounding_boxes(css(".examples li:nth-child(2) .a-house .body > :not(.smoke)"))
  for part in cottage { expect duck.height > 1.5 * (duck.y + duck.height - part.y) }
}

test "all of an example's things are drawn to one scale" {
  tab = open_still_tab()
  tab.click("Guide")
  for index, (_, tiles) in examples {
    var first_scale: F64? = none
    for piece in parse(tiles).flat_map(phrase => picture_of_phrase(phrase).pieces) {
      :figure(thing, opening) = piece.part else continue
      drawn =
        tab.bounding_box(css(".examples li:nth-child({index + 1}) .a-{thing.noun.name} > .body"))
      height = shape_of(thing).height + opening.rise - Opening {}.rise
      scale = drawn.height / (height * piece.scale)
      if first_scale is some(first) {
        expect 0.85 < scale / first < 1.15
      } else {
        first_scale = scale
      }
    }
  }
}

test "the Guide has one example of “matching”, drawn in the color that it takes" {
  tab = open_still_tab()
  tab.click("Guide")
  expect tab.texts(css(".examples code")).filter(text => text.contains("matching"))
    == ["[[red cat] on [matching boat]]"]
  expect tab.count(css(".examples [aria-label='a red cat on a red boat'] .a-boat.paint-red")) == 1
}

test "an example's picture is labeled with the English of each phrase that builds something" {
  tab = open_still_tab()
  tab.click("Guide")
  expect tab.attribute(css(".examples li:last-child svg"), "aria-label")
    == "a whale, having a party · a mill, perhaps"
}
