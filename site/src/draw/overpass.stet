// The upper tube of a crossing, as it shades and hides what passes under it.
import shading { Vec2, abs, smoothstep }
import ../rules/layout { Layout, Spot }
import ./bend { Bend }
import ./stage { Stage }
import ./tubes { radius }

pub type Overpass { bend: Bend? = none }

// Nothing lies over most tubes.
pub fn Overpass.new() -> Overpass { Overpass {} }

pub fn Overpass.above(built: Layout, spot: Spot) -> Overpass {
  if spot.level == :upper { return Overpass {} }
  links = built.links(spot.cell)
  Overpass { bend: Bend.through(links[0], spot.cell, links[1]) }
}

pub fn Overpass.is_there(self) -> Bool { @bend is not none }

// How far a place is from the edge of the upper tube.
fn Overpass.clearance(self, at: Vec2) -> F32 {
  if @bend is some(bend) { abs(bend.locate(at).1) - radius } else { 1 }
}

// What dips under grows darker as it goes down.
pub fn Overpass.light_at(self, at: Vec2) -> F32 { smoothstep(-0.12, 0.2, @clearance(at)) }

// How much of a pixel isn't hidden.
pub fn Overpass.sight_of(self, stage: Stage, at: Vec2) -> F32 { stage.cover(-@clearance(at)) }
