fn boat(adjectives: List<Adjective>) -> Thing { Thing { noun: :boat, adjectives } }

test "sizes add up, cancel, and stop at two steps" {
  expect boat([:giant, :tiny]).stature() == 0
  expect boat([:tiny, :red, :tiny]).stature() == -2
  expect boat([:giant, :giant, :giant]).stature() == 2
}

test "colors mix as paints do" {
  expect boat([:giant]).paint() is none
  expect boat([:red, :red]).paint() == :red
  expect boat([:yellow]).paint() == :yellow
  expect boat([:blue]).paint() == :blue
  expect boat([:blue, :red]).paint() == :purple
  expect boat([:red, :yellow]).paint() == :orange
  expect boat([:blue, :yellow]).paint() == :green
  expect boat([:green]).paint() == :green
  expect boat([:green, :red]).paint() == :brown
}

test "a thing may be more than was wanted, but not less" (adjective: Adjective) {
  expect boat([adjective]).counts_as(boat([]))
  expect not boat([]).counts_as(boat([adjective]))
}

test "it's the result that counts, and not the words" {
  expect boat([:blue, :yellow]).counts_as(boat([:green]))
  expect not boat([:red, :blue]).counts_as(boat([:red]))
  expect not boat([:giant, :tiny]).counts_as(boat([:giant]))
}

test "a duck house is a house, and is neither a duck nor a dog house" {
  duck_house = Thing { noun: :house, purposes: [:duck] }
  expect duck_house.counts_as(Thing { noun: :house })
  expect not duck_house.counts_as(Thing { noun: :duck })
  expect not duck_house.counts_as(Thing { noun: :house, purposes: [:dog] })
  expect not duck_house.counts_as(Thing { ..duck_house, mood: :festive })
}
