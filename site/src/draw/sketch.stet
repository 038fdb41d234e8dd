// What's drawn over the map while the user works: dashed tubes, and rings around places.
import gpu
import graphics { RenderPass }
import shading { Quad, Rgb, Vec2, abs, fract, vec2, white }
import ../rules/hex { Cell }
import ../rules/network { Network }
import ./bend { Bend }
import ./buildings { Building }
import ./stage { Stage, alarm, outside_box, over, soot }
import ./tubes { paint }

pub data Ring { at: Vec2, radius: F32, color: Rgb, opacity: F32 = 1 }

data Dash { bend: Bend, color: Rgb }

pub type Sketch { dashes: List<Dash> = [], buildings: List<Building> = [], rings: List<Ring> = [] }

pub fn Sketch.new() -> Sketch { Sketch {} }

pub fn Sketch.add_ring(edit self, ring: Ring) { @rings.push(ring) }

// What would go is marked in red, and what would be built or repainted in its new color.
pub fn Sketch.add_change(edit self, before: Network, after: Network) {
  for cell, site in before.layout.sites {
    if site.piece == :tube {
      if not after.layout.sites.has(cell) { @add_dash(before, cell, alarm) }
    } else if not after.layout.is_building(cell) {
      @add_ring(Ring { at: hex.center(cell), radius: 1, color: alarm })
    }
  }

  for cell, site in after.layout.sites {
    if site.piece == :tube {
      if after.owner(cell) != before.owner(cell) {
        @add_dash(after, cell, paint(after, cell).mix(white, 0.1))
      }
    } else if not before.layout.is_building(cell)
        and buildings.in_cell(after, cell) is some(building) {
      @buildings.push(building)
    }
  }
}

fn Sketch.add_dash(edit self, network: Network, cell: Cell, color: Rgb) {
  bend = Bend.through(network.feeds[cell].from, cell, network.branches(cell).first())
  @dashes.push(Dash { bend, color })
}

pub fn Sketch.draw(self, edit pass: RenderPass, stage: Stage) {
  pass.draw_quads(
    gpu.Buffer.of(@dashes),
    :premultiplied,
    dash => Quad.square(dash.bend.center, 0.7),
    (pixel, dash) => {
      (along, across) = dash.bend.locate(pixel.position_2d())
      outside = outside_box(vec2(along - 0.5, across), vec2(0.36, 0.12), 0.1)
      over(dash.color.opaque() * stage.cover(outside), soot.opaque() * stage.cover(outside - 0.05))
    },
  )
  buildings.draw(edit pass, stage, @buildings)
  pass.draw_quads(
    gpu.Buffer.of(@rings),
    :premultiplied,
    ring => Quad.square(ring.at, ring.radius + 0.2),
    (pixel, ring) => {
      off_center = (pixel.position_2d() - ring.at).length() - ring.radius
      edge = soot.opaque() * (stage.line(off_center, 0.085) * ring.opacity * 0.7)
      over(ring.color.opaque() * stage.line(off_center, 0.045), edge) * ring.opacity
    },
  )
}
