// What's drawn over the map while the user works: dashed tubes, and rings around places.
import gpu
import graphics { RenderPass }
import shading { Quad, Rgb, Rgba, Vec2, abs, fract, vec2, white }
import ../rules/hex { Cell }
import ../rules/layout { Spot }
import ../rules/network { Network }
import ./bend { Bend }
import ./buildings { Building }
import ./capsules { Shell }
import ./stage { Stage, alarm, outside_box, over, soot }
import ./tubes { paint }

pub data Ring { at: Vec2, radius: F32, color: Rgb, opacity: F32 = 1 }

data Dash { bend: Bend, color: Rgb }

// The capsule whose number is `followed` gets a ring wherever it goes.
pub type Sketch {
  dashes: List<Dash> = [],
  buildings: List<Building> = [],
  rings: List<Ring> = [],
  pub followed: Int? = none,
}

pub fn Sketch.new() -> Sketch { Sketch {} }

pub fn Sketch.add_ring(edit self, ring: Ring) { @rings.push(ring) }

// What would go is marked in red, and what would be built or repainted in its new color.
pub fn Sketch.add_change(edit self, before: Network, after: Network) {
  for cell, site in before.layout.sites {
    if site.piece == :tube {
      if not after.layout.sites.has(cell) { @add_dash(before, cell, alarm) }
    } else if not after.layout.is_building(cell) {
      @add_ring(Ring { at: hex.center(cell), radius: 1, color: alarm })
    }
  }

  for cell, site in after.layout.sites {
    if site.piece == :tube {
      if after.owner(cell) != before.owner(cell) {
        @add_dash(after, cell, paint(after, cell).mix(white, 0.1))
      }
    } else if not before.layout.is_building(cell)
        and buildings.in_cell(after, cell) is some(building) {
      @buildings.push(building)
    }
  }
}

fn Sketch.add_dash(edit self, network: Network, cell: Cell, color: Rgb) {
  bend =
    Bend.through(network.feeds[Spot { cell }].from, cell, network.branches(Spot { cell }).first())
  @dashes.push(Dash { bend, color })
}

pub fn Sketch.draw(self, edit pass: RenderPass, stage: Stage, shells: Map<Int, Shell>) {
  var rings = copy @rings
  if @followed is some(number) and shells.get(number) is some(shell) {
    swell = fract(stage.time)
    rings.push(Ring { at: shell.at, radius: 0.42, color: white })
    rings.push(Ring { at: shell.at, radius: 0.42 + swell * 0.7, color: white, opacity: 1 - swell })
  }

  pass.draw_quads(
    gpu.Buffer.of(@dashes),
    :premultiplied,
    dash => Quad.square(dash.bend.center, 0.7),
    (pixel, dash) => dash.color_at(stage, pixel.position_2d()),
  )
  buildings.draw(edit pass, stage, @buildings)
  draw_rings(edit pass, stage, rings)
}

pub fn draw_rings(edit pass: RenderPass, stage: Stage, rings: [Ring]) {
  pass.draw_quads(
    gpu.Buffer.of(rings),
    :premultiplied,
    ring => Quad.square(ring.at, ring.radius + 0.2),
    (pixel, ring) => ring.color_at(stage, pixel.position_2d()),
  )
}

fn Dash.color_at(self, stage: Stage, at: Vec2) -> Rgba {
  (along, across) = @bend.locate(at)
  outside = outside_box(vec2(along - 0.5, across), vec2(0.36, 0.12), 0.1)
  over(@color.opaque() * stage.cover(outside), soot.opaque() * stage.cover(outside - 0.05))
}

fn Ring.color_at(self, stage: Stage, at: Vec2) -> Rgba {
  off_center = (at - @at).length() - @radius
  edge = soot.opaque() * (stage.line(off_center, 0.085) * @opacity * 0.7)
  over(@color.opaque() * stage.line(off_center, 0.045), edge) * @opacity
}
