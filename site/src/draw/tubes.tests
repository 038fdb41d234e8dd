import random
import ../rules/path
import ../rules/sample
import ../rules/town { Town }
import ./capsules
import ./racks { Racks }

test "as drawn, each moving capsule is inside its tube and goes with the air, even at a switch" {
  set_time_limit(120s)
  var town = Town.under_way(), racks = Racks(), rng = random.new(5), at_switches = 0
  for tick in 0..2400 {
    if tick % 120 == 0 {
      _ = town.order(sample.any_order(town.planned(), edit rng)) catch _ {}
    }

    town.tick()
    racks.arrange(town.post, 1)
    drawn = all(town.post.network, town.post.air)
    for _, shell in capsules.all(town.post, racks, 0) {
      if not shell.is_moving { continue }

      // At a crossing, its tube is the one that it's in line with.
      tube = drawn
          .filter(tube => (tube.bend.center - shell.at).length() < 0.49)
          .min_by(
            tube => abs(tube.bend.heading_at(tube.bend.locate(shell.at).0).cross(shell.heading))
          )
        else continue
      (along, across) = tube.bend.locate(shell.at)
      expect abs(across) < 0.01 and tube.wind * tube.bend.heading_at(along).dot(shell.heading) > 0
      if tube.is_switch { at_switches += 1 }
    }
  }

  expect at_switches > 500
}

test "the chevrons drift away from the blower in a push, and toward it in a pull" {
  blowing = each(F32(1), F32(-1))
  tube = Tube {
    bend: Bend.through(0, 1, 2),
    paint: ivory,
    wind: blowing,
    reach: 1,
    is_switch: false,
  }

  camera = shading.Camera2d { top_left: vec2(0, 0), size: vec2(1, 1) }
  earlier = Stage { camera, pixel: 0.01, time: 0, night: 0 }
  for step in -3..=3 {
    at = vec2(1 + F32(step) * 0.1, 0)
    was = tube.glass(earlier, at) else panic("that's off the tube")
    expect tube.glass(Stage { ..earlier, time: 0.04 }, at + vec2(0.1 * blowing, 0)) is some(now)
      and abs(now.r - was.r) < 0.01
  }
}

test "at a crossing, each tube has its own paint and its own wind, and neither is a switch" {
  var town = Town(1, sample.city_after(sample.crossing_orders + [sample.joining_order]))
  var winds = Set<List<Bool>>()
  for _ in 0..3600 {
    town.tick()
    both = all(town.post.network, town.post.air)
      .filter(tube => tube.bend.center == hex.center(sample.crossing))
      .sorted_by(tube => tube.overpass.is_there())
    expect both.map(tube => (tube.paint, tube.overpass.is_there(), tube.is_switch))
      == [(paints[Int(Livery.jade)], false, false), (paints[Int(Livery.lime)], true, false)]
    expected = [hex.at(9, 6), sample.lime].map(blower => {
      running = town.post.air.volleys.get(blower) else return F32(0)
      if running.leg.path.cells.has(sample.crossing) { wind(running, town.now()) } else { 0 }
    })

    expect both.map(tube => tube.wind) == expected.list()
    winds.add(both.map(tube => tube.wind != 0))
  }

  expect winds.size == 4
}

test "where a territory crosses itself, a volley in the upper tube puts no wind in the lower" {
  network = sample.city_after(sample.crossing_orders + sample.merging_orders)
  var state = Air()
  way = network.paths.first_where(way => way.stop() == hex.at(7, 10)) else panic("there's no box")
  expect state.launch(path.Leg { path: way, flow: :push }, 1)
  for _ in 0..air.ticks_to_turn { state.tick() }
  both = all(network, state).filter(tube => tube.bend.center == hex.center(sample.crossing))
  expect both.map(tube => (tube.overpass.is_there(), tube.wind)) == [(false, 1), (true, 0)]
}
