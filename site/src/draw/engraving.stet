// The plate is slow to draw, so each frame copies the last one's until the view changes.
//
// A GPU may skip a draw without saying so. The picture therefore carries the number of the view
// that it shows, in an extra row of pixels, and the shader decides whether that's still current.
import gpu
import graphics { Frame, Texture }
import shading { Camera2d, rgba }
import ./plate
import ./stage { Stage }
import ./streets

// The texture holds whole numbers exactly up to this.
const most_editions = 2000

pub type Engraving { shown: (Camera2d, Int, Int)? = none, edition: Int = 0 }

pub fn Engraving.new() -> Engraving { Engraving {} }

pub fn Engraving.render(edit self, edit frame: Frame, stage: Stage) -> Texture {
  wanted = (stage.camera, Int(frame.width), Int(frame.height))
  if @shown != wanted { (@shown, @edition) = (wanted, @edition % most_editions + 1) }

  (edition, extra_row) = (F32(@edition), frame.height)
  daylight = Stage { ..stage, night: 0 }
  squares = gpu.Buffer.of(streets.squares)
  frame.render_to_persistent_texture(0, frame.width, frame.height + 1, (edit pass, before) => {
    pass.camera = stage.camera
    pass.fill_with_alpha(:replace, pixel => {
      if pixel.row() == extra_row { return rgba(edition, 0, 0, 0) }
      if before.load(0, extra_row).r == edition { return before.load(pixel.column(), pixel.row()) }
      plate.color_at(daylight, squares.items(), pixel.position_2d())
    })
  })
}
