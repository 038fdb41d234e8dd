// The brass plate, with the city engraved on it. Its alpha says where light comes up from below.
import shading { Rgb, Rgba, Vec2, abs, exp, floor, noise, rgb, sin, smoothstep, vec2 }
import ../rules/hex
import ./stage { Stage, around, brass, outside_box, over, soot, to_nearest, toward_light }
import ./streets { Block, Quarter, hash, to_bridge, to_river }

pub const center = vec2(F32(hex.columns) - 0.5, F32(hex.rows - 1) * hex.row_height) / 2
pub const half_size = center + 1.7
const rim_width: F32 = 0.62

const aged_brass = rgb(0.34, 0.2, 0.048)
const verdigris = rgb(0.03, 0.085, 0.068)

pub fn color_at(stage: Stage, squares: [Vec2], at: Vec2) -> Rgba {
  outside = outside_box(at - center, half_size, 0.9)
  to_rim = -outside - rim_width
  surround = desk(at, outside).mix(rim(stage, at - center), stage.cover(outside))
  rim_shadow = 0.45 + 0.55 * smoothstep(-0.1, 0.7, to_rim)
  map = city(stage, at, streets.quarter_at(squares, at)) * rim_shadow
  map.mix(surround.with_alpha(0), stage.cover(to_rim))
}

fn city(stage: Stage, at: Vec2, quarter: Quarter) -> Rgba {
  // Comparing with a place nearer the light shows which edges shine, and where shadows fall.
  block = quarter.block_at(at)
  built = stage.cover(-block.inside)
  relief = built - stage.cover(-quarter.block_at(at + toward_light * 0.035).inside)
  ground = street(stage, at, quarter).mix(roofs(stage, at, block), built) * (1 + relief * 0.6)

  water = stage.cover(to_river(at)) * stage.cover(0.17 - to_bridge(at))
  color = ground.mix(river(stage, at), water) * sheen(at)
  color.with_alpha((1 - built) * (1 - water * 0.9) * (0.3 + gas_lamps(at, quarter)))
}

fn street(stage: Stage, at: Vec2, quarter: Quarter) -> Rgb {
  is_bridge = stage.cover(to_river(at))
  tram_rails = stage.line(quarter.to_boulevard(at) - 0.045, 0.008) * (1 - is_bridge)
  quay = stage.line(to_river(at) - 0.03, 0.03) * stage.cover(0.12 - to_bridge(at))
  parapet = stage.line(to_bridge(at) - 0.145, 0.025) * is_bridge
  aged_brass * (
    0.46 + tram_rails * 0.4 + max(quay, parapet) * 0.9 + compass_rose(stage, at - quarter.square)
  )
}

// How much brighter the paving of a square is, which is laid as a star with eight points.
fn compass_rose(stage: Stage, at: Vec2) -> F32 {
  point = around(at, 8)
  star = stage.cover(abs(point.y) + (point.x - 0.66) * 0.26) * (0.15 + stage.cover(point.y) * 0.6)
  star + stage.line(at.length() - 0.72, 0.014) * 0.6
}

// Lamps stand along the boulevards and the quays, and around each square.
fn gas_lamps(at: Vec2, quarter: Quarter) -> F32 {
  along = (at - quarter.gate).cross((quarter.gate - quarter.square).normalize_or_zero())
  on_boulevard = vec2(to_nearest(along, 0.44), quarter.to_boulevard(at)).length()
  on_quay = vec2(to_nearest(at.x, 0.44), to_river(at) - 0.15).length()
  on_square = (around(at - quarter.square, 8) - vec2(0.8, 0)).length()
  distance = min(on_boulevard, min(on_quay, on_square))
  (exp(-distance * 7) * 0.4 + smoothstep(0.075, 0.02, distance)) * smoothstep(0, 0.05, to_river(at))
}

// A block is a ring of houses around a hatched courtyard, or now and then a garden.
fn roofs(stage: Stage, at: Vec2, block: Block) -> Rgb {
  if block.seed < 0.06 {
    trees = smoothstep(0.35, 0.75, noise(at * 9))
    return aged_brass.mix(
      verdigris.mix(aged_brass, 0.2 + trees * 0.45),
      stage.cover(0.035 - block.inside),
    )
  }

  house = hash(vec2(floor(block.along / 0.19), block.seed * 99))
  party_wall = stage.line(to_nearest(block.along, 0.19), 0.005)
  ridge = stage.line(block.inside - 0.085, 0.006)
  roof = 0.84 + block.seed * 0.14 + house * 0.16 - party_wall * 0.35 + ridge * 0.25
  courtyard = 0.8 - stage.line(to_nearest(at.x + at.y, 0.1) * 0.7, 0.012) * 0.35
  aged_brass * shading.mix(roof, courtyard, stage.cover(0.17 - block.inside))
}

// The engraver's lines follow the banks, and waver more toward the middle.
fn river(stage: Stage, at: Vec2) -> Rgb {
  depth = -to_river(at)
  ripple = stage.line(to_nearest(depth * (1 + noise(at * vec2(0.9, 1.6)) * 0.35), 0.16), 0.014)
  shade = smoothstep(-0.15, 0.25, min(depth, to_bridge(at) - 0.17))
  verdigris * ((0.75 + noise(at * 1.3) * 0.5 + ripple * 0.9) * shade)
}

// Broad bands of reflected light, with tarnish and the fine lines left by polishing.
fn sheen(at: Vec2) -> Rgb {
  across = (at - center).dot(vec2(0.8, 0.6))
  gleam = 0.66 + 0.5 * exp(-((across + 5) / 7).powi(2)) + 0.22 * exp(-((across - 11) / 4).powi(2))
  tarnish = smoothstep(0.45, 0.9, noise(at * 0.23) * 0.65 + noise(at * 0.9) * 0.35)
  rgb(1, 1, 1).mix(rgb(0.74, 0.68, 0.62), tarnish)
    * (gleam * (0.95 + noise(at * vec2(0.7, 30)) * 0.1))
}

// The rim is graduated like an instrument's, and has a screw in each corner.
fn rim(stage: Stage, at: Vec2) -> Rgb {
  depth = -outside_box(at, half_size, 0.9)
  outward = (at - at.max(vec2(0.9, 0.9) - half_size).min(half_size - 0.9)).normalize_or_zero()
  slope = smoothstep(0.14, 0, depth) - smoothstep(rim_width - 0.1, rim_width, depth)
  along = if abs(outward.x) > abs(outward.y) { at.y } else { at.x }
  mark_length: F32 = if to_nearest(along, 1) < 0.1 { 0.14 } else { 0.06 }
  marks = stage.line(to_nearest(along, 0.25), 0.014) * stage.line(depth - 0.32, mark_length)
    * shading.step(abs(outward.x * outward.y), 0.001)
  metal = stage.polish(brass, outward * slope * 0.8).mix(soot, marks * 0.75) * sheen(at + center)

  screw = at - (half_size - 0.49) * at.map(x => if x < 0 { F32(-1) } else { F32(1) })
  slot = stage.line(screw.x * 0.6 + screw.y * 0.8, 0.025)
  head = stage.polish(brass, screw * 4.5).mix(soot, max(slot, stage.cover(0.17 - screw.length())))
  metal.mix(head, stage.cover(screw.length() - 0.21))
}

fn desk(at: Vec2, from_plate: F32) -> Rgb {
  grain = noise(vec2(at.x * 0.12, at.y * 4 + noise(at * 0.2) * 7)) + noise(at * vec2(0.8, 17)) * 0.5
  rgb(0.024, 0.009, 0.005) * ((0.6 + grain * 0.6) * (0.25 + 0.75 * smoothstep(0, 1.1, from_plate)))
}
