test "a cell's neighbors are just the cells that are one unit away" (cell: Cell) {
  for other in 0..columns * rows {
    expect neighbors(cell).has(other) == ((distance(cell, other) - 1).abs() < 0.01)
  }
}

test "a place near a cell's center is in that cell" (cell: Cell, angle: u8) {
  expect under(center(cell) + shading.direction(F32(angle)) * 0.49) == cell
}

expect under(vec2(-2, 5)) is none
expect under(vec2(5, 40)) is none
expect neighbors(at(5, 4)).map(after => bend(at(4, 4), at(5, 4), after)) == [0, 1, 2, 3, 2, 1]
