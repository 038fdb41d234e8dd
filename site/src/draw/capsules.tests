import ../rules/city { Office }
import ../rules/hex
import ../rules/layout { Livery }
import ../rules/sample
import ../rules/town { Town }

test "every capsule is shown, and a moving one glides nose first through its own blower's tubes" {
  var town = Town(1), racks = Racks(), before = Map<Int, Shell>(), moves = 0
  for _ in 0..1200 {
    town.tick()
    racks.arrange(town.post, 1.0 / 60.0)
    shells = all(town.post, racks, 0.5)
    expect shells.size == town.post.capsules.size
    for number, shell in shells {
      was = before.get(number) else continue
      :riding(blower, _) = town.post.capsules[number].place else continue
      if not (shell.is_moving and was.is_moving) { continue }
      expect 0.08 < (shell.at - was.at).dot(shell.heading) and (shell.at - was.at).length() < 0.15
      expect hex.under(shell.at) is some(cell)
        and town.post.air.volleys[blower].leg.path.cells.has(cell)
      moves += 1
    }

    before = shells
  }

  expect moves > 1000
}

test "a capsule is painted like the territory that it's bound for" {
  var town = Town(1), racks = Racks()
  _ = town.send(Office.opera.cell(), Office.gazette.cell())
  racks.arrange(town.post, 1)
  expect all(town.post, racks, 0)[0].paint == shading.srgb(Livery.cobalt.paint)
}

test "over a crossing's upper tube, a capsule shows if it's in that tube, and not if it's below" {
  orders = sample.crossing_orders + each([sample.joining_order].list(), sample.merging_orders)
  var town = Town.under_way(sample.city_after(orders)), racks = Racks(), met = Set<Bool>()
  camera = shading.Camera2d { top_left: vec2(0, 0), size: vec2(1, 1) }
  (fine, middle) = (Stage { camera, pixel: 0.001, time: 0, night: 0 }, hex.center(sample.crossing))
  for _ in 0..1800 {
    town.tick()
    racks.arrange(town.post, 1)
    for _, shell in all(town.post, racks, 0.5) {
      if not shell.is_moving or (shell.at - middle).length() > 0.9 { continue }

      // The lower tube runs along the row, and the upper one is 0.48 wide in that direction.
      is_below = abs(shell.heading.y) < 0.01
      for step in -2..=2 {
        offset = shell.heading * (F32(step) * 0.13)
        from_middle = (shell.at + offset - middle).length()
        if 0.23 < from_middle < 0.25 { continue }
        is_hidden = is_below and from_middle <= 0.23
        expect shell.color_at(fine, offset).a == if is_hidden { 0 } else { 1 }
        met.add(is_hidden)
      }
    }
  }

  expect met.size == 2
}
