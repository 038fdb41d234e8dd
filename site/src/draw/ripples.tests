import random
import ../rules/town { Town }

test "a ripple starts at the office of each delivery, and nowhere else, even after a new start" {
  first = Town.under_way()
  var town = copy first, ripples = Ripples(), rng = random.new(each(0..4))
  ripples.spread(town.post, 1)
  for _ in 0..600 {
    var offices = List<Cell>()
    if rng.chance(0.005) {
      town = copy first
    } else {
      offices =
        town.tick().filter_map(news => if news is :delivered(_, letter) { letter.to } else { none })
    }

    ripples.spread(town.post, 1)
    expect ripples.spreading.map(ripple => ripple.cell) == offices
  }
}

test "starting again delivers nothing, so it starts no ripple" {
  var town = Town.under_way(), ripples = Ripples()
  for _ in 0..600 { town.tick() }
  ripples.spread(town.post, 1)
  ripples.spread(Town.under_way().post, 0)
  expect ripples.spreading.size == 0
}
