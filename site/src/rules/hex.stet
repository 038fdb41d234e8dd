// The map's cells. They're hexagons in rows, and each odd row is shifted half a cell to the right.
// The centers of neighbors are 1.0 apart, which is the unit for every place on the map.
import shading { Vec2, vec2 }

pub const columns = 36
pub const rows = 28
pub const row_height: F32 = 0.8660254

pub type Cell = Int where 0 <= it < columns * rows

pub fn at(column: Int, row: Int) -> Cell {
  require 0 <= column < columns and 0 <= row < rows

  row * columns + column
}

fn find(column: Int, row: Int) -> Cell? {
  if 0 <= column < columns and 0 <= row < rows { at(column, row) } else { none }
}

pub fn center(cell: Cell) -> Vec2 {
  (column, row) = (cell % columns, cell / columns)
  vec2(F32(column) + F32(row % 2) * 0.5, F32(row) * row_height)
}

pub fn distance(a: Cell, b: Cell) -> F32 { (center(a) - center(b)).length() }

pub fn neighbors(cell: Cell) -> List<Cell> {
  (column, row) = (cell % columns, cell / columns)
  shift = row % 2
  steps = [(1, 0), (shift, 1), (shift - 1, 1), (-1, 0), (shift - 1, -1), (shift, -1)]
  steps.filter_map(((right, down)) => find(column + right, row + down))
}

// The cell that's this many columns and rows on, or the same one if that's off the map.
pub fn step(cell: Cell, right: Int, down: Int) -> Cell {
  find(cell % columns + right, cell / columns + down) else cell
}

pub fn nearest(place: Vec2) -> Cell {
  column = place.x.round().to_int_clamped(0, columns - 1)
  row = (place.y / row_height).round().to_int_clamped(0, rows - 1)
  var near = neighbors(at(column, row))
  near.push(at(column, row))
  near.min_by(cell => (center(cell) - place).length()) else panic("there's at least one")
}

// The cell that a place is in, unless it's off the map.
pub fn under(place: Vec2) -> Cell? {
  cell = nearest(place)
  if (center(cell) - place).length() < 0.6 { cell } else { none }
}

// How sharply a tube bends in `cell`: 0 is straight on, 1 is a sixth of a turn, and 3 is back.
pub fn bend(before: Cell, cell: Cell, after: Cell) -> Int {
  alignment = (center(cell) - center(before)).dot(center(after) - center(cell))
  (1.5 - alignment * 1.5).round().to_int_clamped(0, 3)
}
