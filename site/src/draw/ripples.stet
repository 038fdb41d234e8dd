// Rings that spread from each delivery and from whatever has just been built, and that keep calling
// from an office with no tube.
import shading { Rgb, fract, white }
import ../rules/hex { Cell }
import ../rules/layout { Piece }
import ../rules/post { Post }
import ./sketch { Ring }
import ./stage { Stage, ivory }

const lifetime: F32 = 0.9

data Ripple { cell: Cell, first_radius: F32, growth: F32, age: F32 = 0 }

// `delivered`, `bound_for` and `pieces` are as they were in the last frame, to show what has
// changed since.
pub type Ripples {
  spreading: List<Ripple> = [],
  delivered: Int = 0,
  bound_for: Map<Int, Cell> = Map(),
  pieces: Map<Cell, Piece> = Map(),
}

pub fn Ripples.new() -> Ripples { Ripples {} }

pub fn Ripples.spread(edit self, post: Post, seconds: F32) {
  for edit ripple in @spreading { ripple.age += seconds / lifetime }
  @spreading.retain(ripple => ripple.age < 1)

  // Capsules also go when the town starts again, but that delivers none.
  for number, cell in @bound_for {
    if post.delivered > @delivered and not post.capsules.has(number) {
      @spreading.push(Ripple { cell, first_radius: 0.55, growth: 1.5 })
    }
  }

  for cell, site in post.network.layout.sites {
    if @pieces.is_empty() or @pieces.get(cell) == site.piece { continue }
    @spreading.push(Ripple {
      cell,
      first_radius: 0.2,
      growth: if site.piece == :tube { 0.6 } else { 3.5 },
    })
  }

  @delivered = post.delivered
  @bound_for = Map.of_pairs(post.capsules.map((number, capsule) => (number, capsule.letter.to)))
  @pieces = Map.of_pairs(post.network.layout.sites.map((cell, site) => (cell, site.piece)))
}

pub fn Ripples.rings(self, stage: Stage, post: Post) -> List<Ring> {
  calling = @pieces.keys().filter(cell => post.network.layout.lacks_tube(cell))
  calls = calling.map(cell => Ripple {
    cell,
    first_radius: 0.6,
    growth: 1.2,
    age: fract(stage.time / 1.5),
  })

  (@spreading + calls).map(ripple => Ring {
    at: hex.center(ripple.cell),
    radius: ripple.first_radius + ripple.growth * (1 - (1 - ripple.age).powi(2)),
    color: ivory.mix(white, 0.5),
    opacity: (1 - ripple.age).powi(2),
  })
}
