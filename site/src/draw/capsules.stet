// The capsules. Each is painted like the territory that it's bound for.
import gpu
import graphics { RenderPass }
import shading { Quad, Rgb, Rgba, Vec2, abs, exp, floor, sin, smoothstep, vec2, white }
import ../rules/post { Capsule, Post }
import ../rules/volley { Volley, ticks_per_cell }
import ./bend { Bend }
import ./overpass { Overpass }
import ./racks { Racks }
import ./stage { Stage, alarm, brass, ivory, outside_box, over, soot }
import ./tubes { paint }

// A capsule can reach into two cells, so it has the `overpasses` of both.
pub data Shell {
  at: Vec2,
  heading: Vec2,
  overpasses: (Overpass, Overpass),
  paint: Rgb,
  is_moving: Bool,
  is_overdue: Bool,
}

data Flight { at: Vec2, heading: Vec2, overpasses: (Overpass, Overpass) }

// `lag` is the part of a tick that has passed, which keeps slow motion smooth.
pub fn all(post: Post, racks: Racks, lag: F32) -> Map<Int, Shell> {
  var shells = Map<Int, Shell>()
  for number, capsule in post.capsules {
    flight = in_flight(post, capsule, lag)
    (at, heading) = flight.map(flying => (flying.at, flying.heading)) else racks.pose(number)
    shells[number] = Shell {
      at,
      heading,
      overpasses: flight?.overpasses else (Overpass(), Overpass()),
      paint: paint(post.network, capsule.letter.to),
      is_moving: flight is not none,
      is_overdue: capsule.is_overdue(post.air.now),
    }
  }

  shells
}

fn in_flight(post: Post, capsule: Capsule, lag: F32) -> Flight? {
  :riding(blower, seat) = capsule.place else return none
  volley = post.air.volleys[blower]
  if not volley.is_moving(seat, post.air.now) { return none }
  outward: F32 = if volley.leg.flow == :push { 1 } else { -1 }

  // A path begins in the middle of its first cell.
  cells = volley.leg.path.cells
  along = (F32(volley.distance(seat, post.air.now)) + lag * outward) / ticks_per_cell + 0.5
  at = along.to_int_clamped(0, cells.size - 1)
  bend = Bend.through(cells.get(at - 1), cells[at], cells.get(at + 1))
  joint = (along + 0.5).to_int_clamped(1, cells.size - 1)
  Flight {
    at: bend.point(along - F32(at)),
    heading: bend.heading_at(along - F32(at)) * outward,
    overpasses: (overpass_at(post, volley, joint - 1), overpass_at(post, volley, joint)),
  }
}

fn overpass_at(post: Post, volley: Volley, at: Int) -> Overpass {
  Overpass.above(post.network.layout, post.network.layout.spot(volley.leg.path.inlet(at)))
}

pub fn Shell.light_at(self, place: Vec2) -> F32 {
  @overpasses.0.light_at(place) * @overpasses.1.light_at(place)
}

pub fn draw(edit pass: RenderPass, stage: Stage, shells: [Shell]) {
  pass.draw_quads(
    gpu.Buffer.of(shells),
    :premultiplied,
    shell => Quad {
      center: shell.at,
      across: shell.heading * 0.4,
      down: shell.heading.perpendicular() * 0.25,
    },
    (pixel, shell) => shell.color_at(stage, pixel.position_2d() - shell.at),
  )
}

// A painted canister with a cap at each end. The caps turn red once it's overdue.
fn Shell.color_at(self, stage: Stage, offset: Vec2) -> Rgba {
  local = vec2(offset.dot(@heading), @heading.cross(offset))
  half_size = if @is_moving { vec2(0.28, 0.15) } else { vec2(0.23, 0.095) }
  outside = outside_box(local, half_size, half_size.y * 0.7)
  across = local.y / half_size.y
  tilt = @heading.perpendicular() * (across * 0.85)

  body = if @is_moving {
    @paint * 1.3 + white * (exp(-across * across * 4) * 0.8)
  } else {
    @paint * 0.4 + stage.polish(@paint, tilt) * 0.7
  }

  cap = if @is_overdue {
    alarm * (0.85 + 0.3 * sin(stage.time * 6))
  } else {
    stage.polish(ivory, tilt) * 1.3
  }

  place = @at + offset
  color = body.mix(cap, stage.cover(half_size.x - 0.085 - abs(local.x))) * @light_at(place)
  over(color.opaque() * stage.cover(outside), soot.opaque() * stage.cover(outside - 0.032))
    * (@overpasses.0.sight_of(stage, place) * @overpasses.1.sight_of(stage, place))
}
