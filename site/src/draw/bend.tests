test "a bend joins the middles of two sides, and `locate` undoes `point`" {
  (before, cell) = (hex.at(4, 3), hex.at(5, 4))
  for after in hex.neighbors(cell).filter(neighbor => neighbor != before) {
    bend = Bend.through(before, cell, after)
    expect (bend.point(0) - hex.center(cell).mix(hex.center(before), 0.5)).length() < 0.005
    expect (bend.point(1) - hex.center(cell).mix(hex.center(after), 0.5)).length() < 0.005
    (along, across) = bend.locate(bend.point(0.3) + bend.heading_at(0.3).perpendicular() * 0.1)
    expect abs(along - 0.3) < 0.005 and abs(across - 0.1) < 0.005
  }
}
