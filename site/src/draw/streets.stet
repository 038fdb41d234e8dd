// The plan of the city. Each office has a quarter around it, and boulevards run between quarters.
import math { tau }
import shading { Vec2, abs, cos, direction, floor, noise, random, sin, sqrt, vec2 }
import ../rules/city { Office }
import ../rules/hex
import ./stage { angle_of, to_nearest }

// The first three blowers have squares too.
pub const squares: List<Vec2> =
  Office.all.map(office => hex.center(office.cell())) + city.first_blowers.map(hex.center)

// The quarter that a place is in, and the nearest boulevard, which passes through `gate`.
pub data Quarter { square: Vec2, gate: Vec2 }

pub fn quarter_at(all_squares: [Vec2], at: Vec2) -> Quarter {
  var nearest = vec2(999, 999)
  for square in all_squares {
    if (square - at).length_squared() < (nearest - at).length_squared() { nearest = square }
  }

  var best = Quarter { square: nearest, gate: vec2(999, 999) }, least: F32 = 999
  for square in all_squares {
    quarter = Quarter { square: nearest, gate: square.mix(nearest, 0.5) }
    distance = quarter.to_boulevard(at)
    if square != nearest and distance < least { (best, least) = (quarter, distance) }
  }

  best
}

pub fn Quarter.to_boulevard(self, at: Vec2) -> F32 {
  (@gate - at).dot((@gate - @square).normalize_or_zero())
}

// `inside` is the distance into a block of houses, and is negative in the street. `along` runs
// along the block's front, and `seed` is a number from 0.0 to 1.0 that differs for each block.
pub data Block { inside: F32, along: F32, seed: F32 }

pub fn Quarter.block_at(self, at: Vec2) -> Block {
  character = hash(@square)
  local = (at - @square).rotate(direction(character * 40))
  block = if character < 0.45 { star_block(local) } else { grid_block(local, at) }
  open_ground = min(min(@to_boulevard(at) - 0.15, local.length() - 0.9), to_river(at) - 0.26)
  Block {
    inside: min(block.inside - 0.045, open_ground),
    along: block.along,
    seed: hash(vec2(block.seed, character) * 999),
  }
}

// Avenues radiate from the square, and more of them begin at the wider rings.
fn star_block(at: Vec2) -> Block {
  (radius, ring) = (at.length(), floor(at.length() / 0.82))
  avenues: F32 = if ring < 2 { 7 } else if ring < 4 { 14 } else { 28 }
  (angle, wedge) = (angle_of(at), tau / avenues)
  Block {
    inside: min(to_nearest(radius, 0.82), to_nearest(angle, wedge) * radius),
    along: angle * (ring + 0.5) * 0.82,
    seed: hash(vec2(ring, floor(angle / wedge))),
  }
}

// The streets wander a little, and each row of blocks has a length of its own.
fn grid_block(local: Vec2, at: Vec2) -> Block {
  bent = local + vec2(noise(at * 0.3), noise(at * 0.3 + 9)) * 0.6
  row = floor(bent.y / 0.74)
  length = 0.8 + hash(vec2(floor(row / 2), 7)) * 0.7
  Block {
    inside: min(to_nearest(bent.y, 0.74), to_nearest(bent.x, length)),
    along: bent.x,
    seed: hash(vec2(row, floor(bent.x / length))),
  }
}

// The distance from the water's edge, which is negative in the river.
pub fn to_river(at: Vec2) -> F32 {
  (middle, downstream) = river_at(at.x)
  abs((at - middle).cross(downstream)) - 0.85 - 0.14 * sin(at.x * 0.5)
}

// The distance from the middle of the nearest bridge. Each one crosses the river squarely.
pub fn to_bridge(at: Vec2) -> F32 {
  (middle, downstream) = river_at(floor(at.x / 4.6) * 4.6 + 2.3)
  abs((at - middle).dot(downstream))
}

fn river_at(x: F32) -> (Vec2, Vec2) {
  phase = x * 0.2 + 2.2
  (vec2(x, 13.2 + 2.6 * sin(phase)), vec2(1, 2.6 * 0.2 * cos(phase)).normalize_or_zero())
}

pub fn hash(at: Vec2) -> F32 {
  random((at.x * 131 + at.y * 7919).to_int_clamped(-99_999_999, 99_999_999))
}
