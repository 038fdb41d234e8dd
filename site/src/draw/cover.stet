// The upper tube of a crossing, as it shades and hides what passes under it.
import shading { Vec2, abs, smoothstep }
import ../rules/layout { Layout, Spot }
import ./bend { Bend }
import ./stage { Stage }
import ./tubes { radius }

pub type Cover { bend: Bend? = none }

// Nothing lies over most tubes.
pub fn Cover.new() -> Cover { Cover {} }

pub fn Cover.over(built: Layout, spot: Spot) -> Cover {
  if spot.level == :upper { return Cover {} }
  links = built.links(spot.cell)
  Cover { bend: Bend.through(links[0], spot.cell, links[1]) }
}

pub fn Cover.is_there(self) -> Bool { @bend is not none }

// How far a place is from the edge of the upper tube.
fn Cover.clearance(self, at: Vec2) -> F32 {
  if @bend is some(bend) { abs(bend.locate(at).1) - radius } else { 1 }
}

// What dips under grows darker as it goes down.
pub fn Cover.light_at(self, at: Vec2) -> F32 { smoothstep(-0.12, 0.2, @clearance(at)) }

// How much of a pixel isn't hidden.
pub fn Cover.sight_of(self, stage: Stage, at: Vec2) -> F32 { stage.cover(-@clearance(at)) }
