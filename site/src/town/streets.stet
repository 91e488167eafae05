// The plan of the town, which is a grid with five streets across and down it.
import json { Json }

pub const columns = 15
pub const rows = 15

pub data Cell { column: Int, row: Int }

pub table Street | title: Str        | is_across: Bool | column: Int | row: Int | length: Int {
  high           | "High Street"     | true            | 0           | 4        | 15
  comma          | "Comma Street"    | true            | 0           | 9        | 15
  quay           | "Question Quay"   | true            | 0           | 14       | 15
  lane           | "Linking Lane"    | false           | 4           | 2        | 13
  alley          | "Adjective Alley" | false           | 10          | 2        | 13
}

Street is Json

// A space for one tile. A crossing is two spots, one on each of its streets. There's also a spot
// just past the end of a street, from which to add to its last word. That one shares the last cell.
pub data Spot { street: Street, at: Int } where 0 <= at <= street.length

Spot is Json

pub fn Street.cell(self, at: Int) -> Cell {
  if @is_across {
    Cell { column: @column + at, row: @row }
  } else {
    Cell { column: @column, row: @row + at }
  }
}

pub fn Spot.cell(self) -> Cell { @street.cell(min(@at, @street.length - 1)) }

// The spot that many spaces further on, or else the street's end.
pub fn Spot.along(self, steps: Int) -> Spot {
  Spot { street: @street, at: (@at + steps).clamp(0, @street.length - 1) }
}

pub fn Street.spot_at(self, cell: Cell) -> Spot? {
  at = if @is_across { cell.column - @column } else { cell.row - @row }
  if 0 <= at < @length and @cell(at) == cell { Spot { street: self, at } } else { none }
}

pub spec fn Spot.is_in(self, cell: Cell) -> Bool { @at < @street.length and @cell() == cell }

pub spec fn Cell.is_paved(self) -> Bool {
  any spot: Spot { spot.is_in(self) }
}

pub fn Cell.spots(self) -> List<Spot> {
  claim every spot: Spot { result.has(spot) == spot.is_in(self) }

  Street.all.filter_map(street => street.spot_at(self))
}

pub const paved_cells: List<Cell> = List
  .filled_by(columns * rows, n => Cell { column: n % columns, row: n / columns })
  .filter(cell => not cell.spots().is_empty())

pub fn cells_of(streets: [Street]) -> List<Cell> {
  paved_cells.filter(cell => cell.spots().any(spot => streets.has(spot.street)))
}
