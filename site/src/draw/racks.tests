import ../rules/town { Town }

test "waiting capsules stand around their own building, and clear of one another" {
  post = Town.under_way().post
  var racks = Racks(), placed = List<(Cell, Vec2)>()
  racks.arrange(post, 1)
  for number, capsule in post.capsules {
    :waiting(building, _) = capsule.place else continue
    (at, _) = racks.pose(number)
    expect 0.8 < (at - hex.center(building)).length() < 2.4
    expect placed.all(((other, spot)) => other != building or (spot - at).length() > 0.25)
    placed.push((building, at))
  }

  expect placed.size > 60
}
