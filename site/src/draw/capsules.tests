import ../rules/city { Office }
import ../rules/layout { Livery }
import ../rules/town { Town }

test "every capsule is shown, and a moving one glides nose first through its own blower's tubes" {
  var town = Town(1), racks = Racks(), before = Map<Int, Shell>(), moves = 0
  for _ in 0..1200 {
    town.tick()
    racks.arrange(town.post, 1.0 / 60.0)
    shells = all(town.post, racks, 0.5)
    expect shells.size == town.post.capsules.size
    for number, shell in shells {
      was = before.get(number) else continue
      :riding(blower, _) = town.post.capsules[number].place else continue
      if not (shell.is_moving and was.is_moving) { continue }
      expect 0.08 < (shell.at - was.at).dot(shell.heading) and (shell.at - was.at).length() < 0.15
      expect hex.under(shell.at) is some(cell)
        and town.post.air.volleys[blower].leg.path.cells.has(cell)
      moves += 1
    }

    before = shells
  }

  expect moves > 1000
}

test "a capsule is painted like the territory that it's bound for" {
  var town = Town(1), racks = Racks()
  _ = town.send(Office.opera.cell(), Office.gazette.cell())
  racks.arrange(town.post, 1)
  expect all(town.post, racks, 0)[0].paint == shading.srgb(Livery.cobalt.paint)
}
