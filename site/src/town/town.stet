// A town is its tiles, and all that has come of them.
import json { Json }
import ../language/wonders { Wonder, wonders_of }
import ../language/words { Tile }
import ./board { Board }
import ./homes { a_survey_misses_no_home, find_home, is_right_home_on }
import ./opening { first_board, first_tiles }
import ./residents { Resident }
import ./streets { Spot }
import ./survey { Reading, survey_all_streets }

// How a resident's stay is going. Someone whose wish is undone loses their home, but has settled.
pub data Stay { home: Spot?, has_settled: Bool }

pub type Town {
  pub readonly board: Board,
  // There's one for each resident who has arrived, in the order of their table.
  pub readonly stays: List<Stay>,
  // Every wonder that has ever stood here.
  pub readonly wonders: List<Wonder> = [],
  pub has_all_tiles: Bool = false,
} where stays.size <= Resident.all.size

Stay is Json
pub Town is Json

pub fn Town.new() -> Town { Town { board: first_board, stays: [] }.rebuilt(first_board) }

// The first two residents teach the game, and so they come alone.
fn has_room_in_queue(stays: [Stay]) -> Bool {
  stays.count(stay => not stay.has_settled) < if stays.size <= 2 { 1 } else { 3 }
}

// The town once its tiles have changed, and people have moved in and out.
pub fn Town.rebuilt(self, board: Board) -> Town {
  claim result.board == board and result.stays.size >= @stays.size
  claim every i in 0..result.stays.size {
    is_right_home_on(board, result.stays[i].home, Resident.all[i].meaning())
  }

  // No change of tiles takes back a wonder, or that someone has had a home.
  claim every wonder in @wonders { result.wonders.has(wonder) }
  claim every i, stay in result.stays {
    stay.has_settled == (stay.home is not none or (i < @stays.size and @stays[i].has_settled))
  }

  // Until everyone has come, there's always a newcomer with a wish to grant.
  claim result.stays.size == Resident.all.size or any stay in result.stays { not stay.has_settled }

  readings = survey_all_streets(board)
  var stays = List<Stay>()
  for index, resident in Resident.all {
    invariant stays.size == index

    // Everyone who has been seen to so far is where they should be.
    invariant every i in 0..index {
      is_right_home_on(board, stays[i].home, Resident.all[i].meaning())
    }

    if index >= @stays.size and not has_room_in_queue(stays) { break }
    before = @stays.get(index) else Stay { home: none, has_settled: false }
    home = find_home(resident.meaning(), readings, before.home)
    proof a_survey_misses_no_home(board, readings, home, resident.meaning())
    stays.push(Stay { home, has_settled: before.has_settled or home is not none })
  }

  Town { ..self, board, stays, wonders: @wonders_with(readings) }
}

fn Town.wonders_with(self, readings: [Reading]) -> List<Wonder> {
  standing = readings.flat_map(it => it.meaning.flat_map(entity => wonders_of(entity.thing)))
  Wonder.all.filter(wonder => @wonders.has(wonder) or standing.has(wonder))
}

pub fn Town.residents(self) -> List<Resident> { Resident.all[..@stays.size] }

pub fn Town.home(self, resident: Resident) -> Spot? { (try @stays.get(Int(resident))).home }

pub fn Town.has_settled(self, resident: Resident) -> Bool {
  @stays.get(Int(resident))?.has_settled == true
}

pub fn Town.is_complete(self) -> Bool { Resident.all.all(resident => @home(resident) is not none) }

pub fn Town.has_tile(self, tile: Tile) -> Bool {
  @has_all_tiles or first_tiles.has(tile) or @residents().any(resident => resident.brings(tile))
}

// Whether it was brought by someone who has yet to find a first home.
pub fn Town.is_new(self, tile: Tile) -> Bool {
  bringer = @residents().first_where(resident => resident.brings(tile)) else return false
  not first_tiles.has(tile) and not @has_settled(bringer)
}

// Who has moved in or out since `before`, and which wonders are new. It may be empty.
pub fn Town.news_since(self, before: Town) -> Text {
  var sentences = List<Text>()
  for resident in @residents() {
    match (before.home(resident), @home(resident)) {
      (none, some(home)) => sentences.push("{resident.title} has settled on {home.street.title}!")
      (some(_), none) => sentences.push("{resident.title} has moved out.")
      else => {}
    }
  }

  found = @wonders.filter(wonder => not before.wonders.has(wonder)).map(wonder => wonder.title)
  if not found.is_empty() { sentences.push("New in Wonders: {found.join(", ")}.") }
  sentences.join(" ")
}
