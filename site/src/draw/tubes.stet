// The glass tubes, the air that moves in them, their brass collars, and the switches.
import gpu
import graphics { RenderPass }
import shading {
  Quad, Rgb, Rgba, Vec2, abs, direction, exp, fract, mix, sign, smoothstep, srgb, vec2, white,
}
import ../rules/air { Air }
import ../rules/hex { Cell }
import ../rules/layout { Livery }
import ../rules/network { Feed, Network }
import ../rules/path { Inlet }
import ../rules/volley { Volley }
import ./bend { Bend }
import ./overpass { Overpass }
import ./stage { Stage, alarm, around, brass, ivory, outside_box, over, shadow, soot, toward_light }

pub const radius: F32 = 0.21
const paints: List<Rgb> = Livery.all.map(livery => srgb(livery.paint))

// The color of the territory that a cell is in, or ivory if it's in none.
pub fn paint(network: Network, cell: Cell) -> Rgb {
  network.livery(cell).map(livery => paints[Int(livery)]) else ivory
}

// `wind` runs from -1.0 for a pull to 1.0 for a push. A dead end has a `reach` of half its cell.
// The lower tube of a crossing has the `overpass` that it passes under.
pub data Tube {
  bend: Bend,
  paint: Rgb,
  wind: F32,
  reach: F32,
  is_switch: Bool,
  overpass: Overpass = Overpass(),
}

pub fn all(network: Network, air: Air) -> List<Tube> {
  network.feeds.map((spot, feed) => {
    (inlet, branches) = (network.inlet(spot), network.branches(spot))
    Tube {
      bend: open_bend(air, inlet, branches),
      paint: paint(network, feed.blower),
      wind: if air.volleys.get(feed.blower) is some(volley) and volley.leg.path.takes(inlet) {
        wind(volley, air.now)
      } else {
        0
      },
      reach: if branches.is_empty() { 0.5 } else { 1 },
      is_switch: branches.size > 1,
      overpass: Overpass.above(network.layout, spot),
    }
  })
}

// The air gets up as the switches settle, and dies away as the last capsule arrives.
pub fn wind(volley: Volley, now: Int) -> F32 {
  strength =
    smoothstep(-8, 0, F32(now - volley.leaves_at)) * smoothstep(0, 8, F32(volley.ends_at() - now))
  if volley.leg.flow == :push { strength } else { -strength }
}

// A switch that has never been set, or whose branch has been dug up, rests on its first branch.
fn open_bend(state: Air, inlet: Inlet, branches: [Cell]) -> Bend {
  (before, cell) = (inlet.from, inlet.cell)
  resting = Bend.through(before, cell, branches.first())
  switch = state.switches.get(inlet) else return resting
  if not branches.has(switch.toward) { return resting }
  start = if branches.has(switch.from) { Bend.through(before, cell, switch.from) } else { resting }
  progress = smoothstep(F32(air.ticks_to_turn), 4, F32(switch.settles_at - state.now))
  Bend { ..start, turn: mix(start.turn, Bend.through(before, cell, switch.toward).turn, progress) }
}

pub fn draw(edit pass: RenderPass, stage: Stage, tubes: [Tube]) {
  pass.draw_quads(
    gpu.Buffer.of(tubes.filter(tube => tube.is_switch)),
    :premultiplied,
    tube => Quad.square(tube.bend.center, 0.85),
    (pixel, tube) => turntable(stage, pixel.position_2d() - tube.bend.center, tube.bend.turn),
  )
  pass.draw_quads(
    gpu.Buffer.of(tubes.filter(tube => tube.overpass.is_there())),
    :premultiplied,
    tube => Quad.square(tube.bend.center, 0.85),
    (pixel, tube) => pit(stage, tube.bend, pixel.position_2d()),
  )

  // Lower tubes are drawn first.
  pass.draw_quads(
    gpu.Buffer.of(tubes.sorted_by(tube => not tube.overpass.is_there())),
    :premultiplied,
    tube => Quad.square(tube.bend.center, 0.72),
    (pixel, tube) => tube.glass(stage, pixel.position_2d()),
  )
}

fn Tube.glass(self, stage: Stage, at: Vec2) -> Rgba? {
  (along, across) = @bend.locate(at)
  if along < 0 or along > @reach { return none }
  lightward = @bend.heading_at(along).perpendicular().dot(toward_light)
  depth = max(1 - (across / radius).powi(2), 0)

  // Chevrons point the way that the air is going.
  phase = fract(along * 2 * sign(@wind) + abs(across) * 2.4 - stage.time * 5)
  chevron = smoothstep(0.3, 0.12, abs(phase - 0.5))
  inside =
    @paint * (depth.powi(2) * (0.17 + stage.night * 0.1 + abs(@wind) * (0.1 + chevron * 0.55)))
  glint = exp(-((across / radius - sign(lightward) * 0.6) * 7).powi(2))
    * (0.08 + abs(lightward) * 0.18) * (1 - stage.night * 0.7)
  body = (soot + (inside + ivory * glint) * @overpass.light_at(at)).opaque()
    * stage.cover(abs(across) - radius)
  over(body, shadow(abs(across + lightward * 0.06) - radius))
}

// A toothed wheel, which carries the length of tube that a switch turns.
fn turntable(stage: Stage, at: Vec2, turn: F32) -> Rgba {
  tooth =
    outside_box(around(at.rotate(direction(-turn)), 16) - vec2(0.44, 0), vec2(0.08, 0.045), 0.02)
  edge = min(at.length() - 0.44, tooth)
  wheel = stage.polish(brass, at * 0.9).opaque() * stage.cover(edge)
  well = soot.opaque() * stage.cover(at.length() - 0.55)
  over(stage.bezel(brass, at, 0.35, 0.035), over(wheel, over(well, shadow(at.length() - 0.53))))
}

// The slot in the plate that a lower tube dips into. It's square, where a switch's well is round.
fn pit(stage: Stage, bend: Bend, at: Vec2) -> Rgba {
  (along, across) = bend.locate(at)
  outside = outside_box(vec2(along - 0.5, across), vec2(0.66, 0.36), 0.06)
  rim = stage.polish(brass, toward_light * 0.3).opaque() * stage.line(outside - 0.02, 0.02)
  over(rim, soot.opaque() * stage.cover(outside))
}

data Collar { at: Vec2, heading: Vec2, half_size: Vec2 }

// A collar covers each joint, and a tube that dips has a heavier one on either side.
fn collars(tubes: [Tube]) -> List<Collar> {
  joints = tubes.map(tube => tube.collar(tube.reach, vec2(0.045, radius + 0.025)))
  dips = tubes.filter(tube => tube.overpass.is_there())
  joints
    + dips.flat_map(tube => [F32(0), 1].map(along => tube.collar(along, vec2(0.09, radius + 0.08))))
}

fn Tube.collar(self, along: F32, half_size: Vec2) -> Collar {
  Collar { at: @bend.point(along), heading: @bend.heading_at(along), half_size }
}

// Collars are drawn after the capsules, which pass under them.
pub fn draw_collars(edit pass: RenderPass, stage: Stage, tubes: [Tube]) {
  pass.draw_quads(
    gpu.Buffer.of(collars(tubes)),
    :premultiplied,
    collar => Quad.square(collar.at, collar.half_size.y + 0.065),
    (pixel, collar) => {
      (at, heading) = (pixel.position_2d() - collar.at, collar.heading)
      local = vec2(at.dot(heading), heading.cross(at))
      outside = outside_box(local, collar.half_size, 0.025)
      tilt = local / collar.half_size * vec2(0.36, 0.94)
      metal = stage.polish(brass, heading.perpendicular() * tilt.y + heading * tilt.x)
      over(
        metal.opaque() * stage.cover(outside),
        soot.opaque() * (0.7 * stage.cover(outside - 0.02)),
      )
    },
  )
}
