// The arc that a tube follows across one cell, from the middle of one side to another's.
import shading { Vec2, abs, cos, direction, sin, sqrt, vec2 }
import ../rules/hex { Cell }
import ./stage { angle_of }

// `heading` is the way in, and `turn` is how far that has changed by the way out, in radians.
pub data Bend { center: Vec2, heading: Vec2, turn: F32 }

// A tube that has only one neighbor runs straight.
pub fn Bend.through(before: Cell?, cell: Cell, after: Cell?) -> Bend {
  center = hex.center(cell)
  way_in = before.map(neighbor => center - hex.center(neighbor))
  way_out = after.map(neighbor => hex.center(neighbor) - center)
  heading = way_in else way_out else panic("a tube has no neighbors")
  onward = way_out else heading
  Bend { center, heading, turn: angle_of(vec2(heading.dot(onward), heading.cross(onward))) }
}

// A straight tube is taken to be a very gentle arc, so that one formula does for both.
fn Bend.arc(self) -> (F32, F32) {
  angle = if abs(@turn) < 0.002 { 0.002 } else { @turn }
  curvature = 2 * sin(angle) / (1 + cos(angle))
  (angle, curvature)
}

// `along` runs from 0.0 at the way in to 1.0 at the way out.
pub fn Bend.point(self, along: F32) -> Vec2 {
  (angle, curvature) = @arc()
  offset = vec2(sin(angle * along), 1 - cos(angle * along)) / curvature
  @center + (offset - vec2(0.5, 0)).rotate(@heading)
}

pub fn Bend.heading_at(self, along: F32) -> Vec2 { @heading.rotate(direction(@turn * along)) }

// How far along the arc a place is, and how far to its right.
pub fn Bend.locate(self, at: Vec2) -> (F32, F32) {
  (angle, curvature) = @arc()
  local = vec2((at - @center).dot(@heading) + 0.5, @heading.cross(at - @center))
  spoke = vec2(1 - curvature * local.y, curvature * local.x)
  (
    angle_of(spoke) / angle,
    (2 * local.y - curvature * local.length_squared()) / (1 + spoke.length()),
  )
}
