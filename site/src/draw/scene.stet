// Draws a frame, from the plate upward.
import browser
import graphics { Frame, RenderPass, Texture }
import shading { Camera2d, black, transparent }
import ../rules/hex { Cell }
import ../rules/post { Post }
import ../rules/ticks
import ./buildings { Fan }
import ./capsules { Shell }
import ./engraving { Engraving }
import ./light
import ./racks { Racks }
import ./ripples { Ripples }
import ./sketch { Sketch }
import ./stage { Stage }
import ./tubes { Tube }

// Glows are soft, so a small picture of them will do.
const glow_pixels = 256

// `drawn_at` is the tick of the last frame.
pub type Scene {
  engraving: Engraving = Engraving(),
  fans: Map<Cell, Fan> = Map(),
  racks: Racks = Racks(),
  ripples: Ripples = Ripples(),
  drawn_at: Int = 0,
}

pub fn Scene.new() -> Scene { Scene {} }

// `lag` is the part of a tick that has passed since the last whole one.
pub fn Scene.draw(
  edit self,
  canvas: HTMLCanvasElement,
  camera: Camera2d,
  post: Post,
  lag: F32,
  is_stopped: Bool,
  marks: Sketch,
) {
  @catch_up(post, is_stopped)
  var frame = Frame.new(canvas)
  stage = Stage {
    camera,
    pixel: camera.size.y / F32(frame.height),
    time: seconds(post.air.now) + lag / F32(ticks.per_second),
    night: light.night(post.air.now),
  }

  all_tubes = tubes.all(post.network, post.air)
  shells_by_number = capsules.all(post, @racks, lag)
  shells = shells_by_number.values()

  engraved = @engraving.render(edit frame, stage)
  glow = frame.render_to_texture(glow_pixels, glow_pixels, transparent, (edit pass) => {
    pass.camera = camera
    light.draw(edit pass, light.under_streets(stage, all_tubes, shells))
  })

  frame.render_to_screen(black, (edit pass) => {
    pass.camera = camera
    pass.fill(
      pixel => light.on_plate(
        stage,
        engraved.load(pixel.column(), pixel.row()),
        glow.sample(pixel.uv).rgb(),
      )
    )
    draw_traffic(edit pass, stage, all_tubes, shells)
    buildings.draw(edit pass, stage, buildings.all(post.network, @fans))
    sketch.draw_rings(edit pass, stage, @ripples.rings(stage, post))
    marks.draw(edit pass, stage, shells_by_number)
  })
}

fn draw_traffic(edit pass: RenderPass, stage: Stage, all_tubes: [Tube], shells: [Shell]) {
  tubes.draw(edit pass, stage, all_tubes)
  capsules.draw(edit pass, stage, shells.filter(shell => shell.is_moving))
  tubes.draw_collars(edit pass, stage, all_tubes)
  light.draw(edit pass, light.halos(shells))
  capsules.draw(edit pass, stage, shells.filter(shell => not shell.is_moving))
}

// The shaders' time starts again each hour, since an F32 has few digits.
fn seconds(now: Int) -> F32 { F32(now % (3600 * ticks.per_second)) / F32(ticks.per_second) }

// Moves the things that only the picture keeps track of.
fn Scene.catch_up(edit self, post: Post, is_stopped: Bool) {
  passed = seconds(max(post.air.now - @drawn_at, 0))
  @drawn_at = post.air.now

  // With no time to slide out in, a capsule would stay hidden under its building.
  @racks.arrange(post, if is_stopped { 1 } else { passed })
  @ripples.spread(post, passed)
  for blower in post.network.layout.blowers() {
    wind = if post.air.volleys.get(blower) is some(volley) {
      tubes.wind(volley, post.air.now)
    } else {
      0
    }

    @fans.get_or_insert(blower, Fan {}).spin(wind, passed)
  }
}
