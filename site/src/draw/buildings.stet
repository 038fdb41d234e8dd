// The blowers, the offices and the transfer boxes.
import gpu
import graphics { RenderPass }
import math { tau }
import shading { Quad, Rgb, Rgba, Vec2, abs, direction, fract, mix, modulo, smoothstep, vec2 }
import ../rules/hex { Cell }
import ../rules/network { Network }
import ../rules/post { Post }
import ./stage {
  Stage, angle_of, around, brass, copper, ivory, outside_box, over, shadow, soot, toward_light,
}
import ./tubes { paint }

// A blower's fan, which takes a moment to get up to speed. Its speed runs from -1.0 to 1.0.
pub data Fan { angle: F32 = 0, speed: F32 = 0 }

pub fn Fan.spin(edit self, wind: F32, seconds: F32) {
  @speed = mix(@speed, wind, min(seconds * 7, 1))
  @angle = modulo(@angle + @speed * seconds * 11, tau)
}

type Kind = blower | office | transfer_box

// A transfer box shows the paint of a second territory too.
pub data Building { kind: Kind, center: Vec2, paint: Rgb, other_paint: Rgb, fan: Fan }

pub fn all(network: Network, fans: Map<Cell, Fan>) -> List<Building> {
  network.layout.sites.filter_map((cell, _) => in_cell(network, cell, fans.get(cell) else Fan {}))
}

pub fn in_cell(network: Network, cell: Cell, fan: Fan = Fan {}) -> Building? {
  kind: Kind = match try network.layout.piece(cell) {
    :tube => return none
    :blower(_) => :blower
    :office => :office
    :transfer_box => :transfer_box
  }

  other_paint = paint(network, network.blowers_at(cell).last() else cell)
  Building { kind, center: hex.center(cell), paint: paint(network, cell), other_paint, fan }
}

pub fn draw(edit pass: RenderPass, stage: Stage, buildings: [Building]) {
  pass.draw_quads(
    gpu.Buffer.of(buildings),
    :premultiplied,
    building => Quad.square(building.center, 1.25),
    (pixel, building) => {
      at = pixel.position_2d() - building.center
      match building.kind {
        :blower => building.blower(stage, at)
        :office => building.office(stage, at)
        :transfer_box => building.transfer_box(stage, at)
      }
    },
  )
}

// A fan with curved blades, in a riveted drum that has a band of enamel.
fn Building.blower(self, stage: Stage, at: Vec2) -> Rgba {
  radius = at.length()
  blade = fract((angle_of(at) - @fan.angle + radius * 1.7) * 7 / tau) - 0.5
  on_blade = stage.cover((abs(blade) - 0.29) * radius * 0.8) * stage.cover(radius - 0.48)
  draught = soot + @paint * (0.03 + abs(@fan.speed) * radius * 1.5)
  fan = draught.mix(
    stage.polish(brass, at.normalize_or_zero().perpendicular() * (blade * 1.8 + 0.2)),
    on_blade,
  )

  rivet = around(at, 12) - vec2(0.68, 0)
  band = enamel(stage, @paint * 0.62, at)
    .mix(stage.polish(brass, rivet * 12), stage.cover(rivet.length() - 0.035))
  face = band
    .mix(fan, stage.cover(radius - 0.54))
    .mix(stage.polish(copper, at * 7), stage.cover(radius - 0.13))
  rings = stage.bezel(brass, at, 0.54, 0.045) + stage.bezel(brass, at, 0.83, 0.06)
  over(rings, over(face.opaque() * stage.cover(radius - 0.83), footing(stage, at, 0.92)))
}

// An enamel button with an envelope on it.
fn Building.office(self, stage: Stage, at: Vec2) -> Rgba {
  envelope = outside_box(at, vec2(0.25, 0.17), 0.02)
  flap = stage.line((at.y - 0.04 + abs(at.x) * 0.8) * 0.78, 0.016)
  paper = enamel(stage, ivory, at).mix(soot, max(flap, stage.cover(-0.025 - envelope)) * 0.9)
  face = enamel(stage, @paint * 0.42, at).mix(paper, stage.cover(envelope))
  over(
    stage.bezel(brass, at, 0.48, 0.07),
    over(face.opaque() * stage.cover(at.length() - 0.48), footing(stage, at, 0.58)),
  )
}

// A six-sided copper box. Its window has two opposed arrows, in its territories' colors.
fn Building.transfer_box(self, stage: Stage, at: Vec2) -> Rgba {
  outside = around(at, 6).x - 0.55
  side = direction(shading.round(angle_of(at) * 6 / tau) * tau / 6)
  lid = stage.polish(copper, side * (smoothstep(-0.09, -0.05, outside) * 0.75) + at * 0.3)

  arrow = if at.y < 0 { at + vec2(0, 0.14) } else { vec2(0, 0.14) - at }
  head = max(0.03 - arrow.x, (abs(arrow.y) * 1.6 + arrow.x - 0.26) * 0.55)
  on_arrow = stage.cover(min(head, outside_box(arrow + vec2(0.07, 0), vec2(0.15, 0.05), 0.01)))
  window = soot.mix(if at.y < 0 { @paint } else { @other_paint }, on_arrow)
  face = lid.mix(window, stage.cover(outside + 0.19)).mix(soot, stage.cover(-outside))
  over(face.opaque() * stage.cover(outside - 0.03), footing(stage, at, 0.58))
}

fn enamel(stage: Stage, color: Rgb, at: Vec2) -> Rgb {
  color * ((1 + at.dot(toward_light) * 0.6) * (1 - stage.night * 0.15))
}

fn footing(stage: Stage, at: Vec2, radius: F32) -> Rgba {
  over(
    soot.opaque() * stage.cover(at.length() - radius),
    shadow((at + toward_light * 0.09).length() - radius),
  )
}
