// Things that have a name of their own, though there's no tile for it.
import json { Json }
import ./things { Thing }
import ./words { Adjective, Noun }

pub table Wonder | title: Str     | adjective: Adjective | noun: Noun {
  mansion        | "mansion"      | :giant               | :house
  greenhouse     | "greenhouse"   | :green               | :house
  castle         | "castle"       | :giant               | :tower
  lighthouse     | "lighthouse"   | :glowing             | :tower
  rocket         | "rocket"       | :flying              | :tower
  airship        | "airship"      | :flying              | :boat
  ship           | "ship"         | :giant               | :boat
  rainbow        | "rainbow"      | :glowing             | :bridge
  bonsai         | "bonsai"       | :tiny                | :tree
  volcano        | "volcano"      | :glowing             | :hill
  mountain       | "mountain"     | :giant               | :hill
  ice_rink       | "ice rink"     | :snowy               | :pond
  duckling       | "duckling"     | :tiny                | :duck
  kitten         | "kitten"       | :tiny                | :cat
  lion           | "lion"         | :giant               | :cat
  thundercloud   | "thundercloud" | :glowing             | :cloud
}

Wonder is Json

pub fn Wonder.thing(self) -> Thing { Thing { noun: @noun, adjectives: [@adjective] } }

// One thing can be several wonders, as a giant glowing tower is.
pub fn wonders_of(thing: Thing) -> List<Wonder> {
  Wonder.all.filter(wonder => thing.counts_as(wonder.thing()))
}
