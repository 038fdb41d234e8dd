import ../rules/town { Town }

test "a ripple starts at the office of each delivery, and nowhere else" {
  var town = Town.under_way(), ripples = Ripples()
  ripples.spread(town.post, 1)
  for _ in 0..600 {
    offices =
      town.tick().filter_map(news => if news is :delivered(_, letter) { letter.to } else { none })
    ripples.spread(town.post, 1)
    expect ripples.spreading.map(ripple => ripple.cell) == offices
  }
}
