// Draws a frame, from the plate upward.
import browser
import graphics { Frame, Sampler, Texture }
import shading { Camera2d, black, transparent }
import ../rules/post { Post }
import ../rules/ticks
import ../rules/hex { Cell }
import ./buildings { Fan }
import ./capsules
import ./plate
import ./racks { Racks }
import ./tubes
import ./stage { Stage }

// The plate is slow to draw, so its picture is kept until the camera or the window changes.
data Engraving { camera: Camera2d, texture: Texture }

// `drawn_at` is the tick of the last frame.
pub type Scene {
  engraving: Engraving? = none,
  fans: Map<Cell, Fan> = Map(),
  racks: Racks = Racks(),
  drawn_at: Int = 0,
}

pub fn Scene.new() -> Scene { Scene {} }

pub fn Scene.draw(edit self, canvas: HTMLCanvasElement, camera: Camera2d, post: Post, lag: F32) {
  @catch_up(post)
  frame = Frame.new(canvas)
  stage = Stage {
    camera,
    pixel: camera.size.y / F32(frame.height),
    time: seconds(post.air.now) + lag / F32(ticks.per_second),
    night: 0,
  }

  all_tubes = tubes.all(post.network, post.air)
  shells = capsules.all(post, @racks, lag).values()
  engraving = @engrave(frame, stage)
  frame.render_to_screen(black, (edit pass) => {
    pass.camera = camera
    pass.fill(pixel => pixel.sample(engraving, pixel.uv).rgb())
    tubes.draw(edit pass, stage, all_tubes)
    capsules.draw(edit pass, stage, shells.filter(shell => shell.is_moving))
    tubes.draw_collars(edit pass, stage, all_tubes)
    capsules.draw(edit pass, stage, shells.filter(shell => not shell.is_moving))
    buildings.draw(edit pass, stage, buildings.all(post.network, @fans))
  })
}

// The shaders' time starts again each hour, since an F32 has few digits.
fn seconds(now: Int) -> F32 { F32(now % (3600 * ticks.per_second)) / F32(ticks.per_second) }

// Moves the things that only the picture keeps track of.
fn Scene.catch_up(edit self, post: Post) {
  passed = seconds(max(post.air.now - @drawn_at, 0))
  @drawn_at = post.air.now
  @racks.arrange(post, passed)
  for blower in post.network.layout.blowers() {
    wind = if post.air.volleys.get(blower) is some(volley) {
      tubes.wind(volley, post.air.now)
    } else {
      0
    }

    @fans.get_or_insert(blower, Fan {}).spin(wind, passed)
  }
}

fn Scene.engrave(edit self, frame: Frame, stage: Stage) -> Texture {
  if edit @engraving is some(kept)
      and (kept.texture.width, kept.texture.height) == (frame.width, frame.height) {
    if kept.camera != stage.camera {
      kept.texture.redraw(none, (edit pass) => plate.engrave(edit pass, stage))
      kept.camera = stage.camera
    }

    return kept.texture
  }

  texture = graphics.create_texture_by_drawing(
    frame.width,
    frame.height,
    transparent,
    (edit pass) => plate.engrave(edit pass, stage),
    sampler: Sampler { mipmaps: false, repeats: false },
  )
  @engraving = Engraving { camera: stage.camera, texture }
  texture
}
