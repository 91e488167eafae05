// The map is measured in three ways, and these go between them.
//
// - A cell holds one tile. Cells are counted in columns and rows.
// - A strip is half a column. Land is counted in strips and rows, since a fence runs down the
//   middle of its mark's column.
// - A pixel is the drawing's own unit, before any zoom. Only lengths in pixels are F64s.
import ./streets { Cell }

pub const cell_width = 72.0
pub const cell_height = 44.0
const strip_width = cell_width / 2.0

pub fn first_strip_of(column: Int) -> Int { 2 * column }
pub fn column_of(strip: Int) -> Int { strip / 2 }

// The strip that starts at the middle of a cell, which is where a fence would run.
pub fn middle_strip_of(cell: Cell) -> Int { 2 * cell.column + 1 }

pub fn starts_mid_column(strip: Int) -> Bool { strip % 2 == 1 }

pub fn strips_to_pixels(strips: Int) -> F64 { F64(strips) * strip_width }
pub fn rows_to_pixels(rows: Int) -> F64 { F64(rows) * cell_height }
