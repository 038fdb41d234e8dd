// What's drawn over the map while the user works: dashed tubes, and rings around places.
import gpu
import graphics { RenderPass }
import shading { Quad, Rgb, Rgba, Vec2, abs, fract, vec2, white }
import ../rules/hex { Cell }
import ../rules/layout { Layout, Level, Spot }
import ../rules/network { Network }
import ./bend { Bend }
import ./buildings { Building }
import ./capsules { Shell }
import ./overpass { Overpass }
import ./stage { Stage, alarm, outside_box, over, soot }
import ./tubes { paint }

pub data Ring { at: Vec2, radius: F32, color: Rgb, opacity: F32 = 1 }

data Dash { bend: Bend, overpass: Overpass, color: Rgb }

// The capsule whose number is `followed` gets a ring wherever it goes.
pub type Sketch {
  dashes: List<Dash> = [],
  buildings: List<Building> = [],
  rings: List<Ring> = [],
  pub followed: Int? = none,
}

pub fn Sketch.new() -> Sketch { Sketch {} }

pub fn Sketch.add_ring(edit self, ring: Ring) { @rings.push(ring) }

// What would go is marked in red, and what would be built or repainted in its new color.
pub fn Sketch.add_change(edit self, before: Network, after: Network) {
  for spot, _ in before.feeds {
    if counterpart(spot, before.layout, after.layout) is none { @add_dash(before, spot, alarm) }
  }

  for spot, feed in after.feeds {
    if counterpart(spot, after.layout, before.layout) is some(level)
        and before.owner(spot.cell, level: level) == feed.blower {
      continue
    }

    @add_dash(after, spot, paint(after, feed.blower).mix(white, 0.1))
  }

  for cell, _ in before.layout.sites {
    if before.layout.is_building(cell) and not after.layout.is_building(cell) {
      @add_ring(Ring { at: hex.center(cell), radius: 1, color: alarm })
    }
  }

  for cell, _ in after.layout.sites {
    if not before.layout.is_building(cell) and buildings.in_cell(after, cell) is some(building) {
      @buildings.push(building)
    }
  }
}

// The level that a tube is at in another layout, if it's there at all. At a crossing it's known by
// its links, though it may have gained or lost a branch.
fn counterpart(spot: Spot, own: Layout, other: Layout) -> Level? {
  site = try other.sites.get(spot.cell)
  if not own.is_crossing(spot.cell) and not other.is_crossing(spot.cell) { return :upper }
  links = own.sites[spot.cell].links_at(spot.level)
  Level.all.first_where(level => {
    theirs = site.links_at(level)
    not theirs.is_empty() and links.count(link => theirs.has(link)) == min(links.size, theirs.size)
  })
}

fn Sketch.add_dash(edit self, network: Network, spot: Spot, color: Rgb) {
  bend = Bend.through(network.feeds[spot].from, spot.cell, network.branches(spot).first())
  @dashes.push(Dash { bend, overpass: Overpass.above(network.layout, spot), color })
}

pub fn Sketch.draw(self, edit pass: RenderPass, stage: Stage, shells: Map<Int, Shell>) {
  var rings = copy @rings
  if @followed is some(number) and shells.get(number) is some(shell) {
    swell = fract(stage.time)
    rings.push(Ring { at: shell.at, radius: 0.42, color: white })
    rings.push(Ring { at: shell.at, radius: 0.42 + swell * 0.7, color: white, opacity: 1 - swell })
  }

  pass.draw_quads(
    gpu.Buffer.of(@dashes),
    :premultiplied,
    dash => Quad.square(dash.bend.center, 0.7),
    (pixel, dash) => dash.color_at(stage, pixel.position_2d()),
  )
  buildings.draw(edit pass, stage, @buildings)
  draw_rings(edit pass, stage, rings)
}

pub fn draw_rings(edit pass: RenderPass, stage: Stage, rings: [Ring]) {
  pass.draw_quads(
    gpu.Buffer.of(rings),
    :premultiplied,
    ring => Quad.square(ring.at, ring.radius + 0.2),
    (pixel, ring) => ring.color_at(stage, pixel.position_2d()),
  )
}

fn Dash.color_at(self, stage: Stage, at: Vec2) -> Rgba {
  (along, across) = @bend.locate(at)

  // A lower tube's dash is longer, so that it shows on both sides of the upper tube.
  half_length: F32 = if @overpass.is_there() { 0.52 } else { 0.36 }
  outside = outside_box(vec2(along - 0.5, across), vec2(half_length, 0.12), 0.1)
  over(@color.opaque() * stage.cover(outside), soot.opaque() * stage.cover(outside - 0.05))
    * @overpass.sight_of(stage, at)
}

fn Ring.color_at(self, stage: Stage, at: Vec2) -> Rgba {
  off_center = (at - @at).length() - @radius
  edge = soot.opaque() * (stage.line(off_center, 0.085) * @opacity * 0.7)
  over(@color.opaque() * stage.line(off_center, 0.045), edge) * @opacity
}
