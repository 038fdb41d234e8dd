// The canvas, the names over it, and the pointer on it.
import browser
import gpu
import graphics
import extra/gestures { Motion }
import extra/zoomable/buttons
import ./annotations
import ./draw/scene { Scene }
import ./pace
import ./rules/hex
import ./session
import ./tools
import ./viewport { Viewport, most_zoom }

var screen: HTMLCanvasElement? = none
var has_gpu: Bool? = none
var shown = Viewport {}
var pointers = gestures.Pointers.new()

// A browser may take its GPU away, as after a long sleep, and then have none for a while.
task find_gpu {
  loop {
    @has_gpu = await gpu.start()
    if @has_gpu == true {
      await gpu.lost()
      @has_gpu = none
    }

    await sleep(2s)
  }
}

task draw_frames {
  run while @has_gpu == true and @screen is some(canvas)

  var scene = Scene()
  loop {
    _ = await Window.next_frame()
    graphics.resize_to_display(canvas)
    @shown.resize(F64(canvas.client_width), F64(canvas.client_height))
    scene.draw(
      canvas,
      @shown.camera(),
      session.town.post,
      F32(pace.lag),
      pace.speed == :stop,
      annotations.current(),
    )
  }
}

// A second finger, or another button, only ever moves the map.
fn press(event: PointerEvent) {
  @pointers.press(event)
  if @pointers.count() > 1 or event.button != 0 { return tools.withdraw() }
  aim_tool(event)
  tools.press(event.time_stamp)
}

fn move(event: PointerEvent) {
  if @pointers.move(event) is some(motion) and tools.dragged_from is none {
    @shown.follow(motion)
    tools.withdraw()
  } else {
    aim_tool(event)
  }
}

fn lift(event: PointerEvent) {
  is_tap = @pointers.lift(event) and event.button == 0
  if is_tap or tools.dragged_from is not none { tools.release(event.time_stamp) }
}

// On a small screen, a finger covers several cells.
fn aim_tool(event: PointerEvent) {
  reach = max(0.85, (if event.touch { 18.0 } else { 8.0 }) / @shown.cell_size())
  tools.point_at(@shown.place_at(event.x, event.y), F32(reach))
}

// The cursor appears in the middle of the view, and Enter does nothing more until it has.
fn press_key(event: KeyEvent) {
  if event.ctrl or event.alt or event.meta { return }
  match event.key {
    "ArrowLeft" => move_cursor(-1, 0)
    "ArrowRight" => move_cursor(1, 0)
    "ArrowUp" => move_cursor(0, -1)
    "ArrowDown" => move_cursor(0, 1)
    "Enter" | " " if tools.cursor is none => move_cursor(0, 0)
    "Enter" | " " => if not event.repeat { tools.press_key(event.time_stamp) }
    else => return
  }

  event.prevent_default()
}

fn move_cursor(right: Int, down: Int) {
  middle = @shown.place_at(@shown.width / 2.0, @shown.height / 2.0)
  cell = hex.step(tools.cursor else hex.nearest(middle), right, down)
  tools.move_cursor(cell)
  @shown.bring_into_view(hex.center(cell))
}

fn zoom_by(scale: F64) {
  @shown.follow(Motion { x: @shown.width / 2.0, y: @shown.height / 2.0, scale })
}

pub view MapView() {
  <div class="map">
    <canvas
      role="application"
      tabindex="0"
      aria-describedby="map-keys"
      aria-label="A brass map of a city, where volleys of capsules rush through glass tubes"
      on.mount={@screen = element}
      class.aiming={tools.preview is :network(_)}
      on.keydown={press_key(event)}
      on.blur={tools.hide_cursor()}
      on.pointerdown={press(event)}
      on.pointermove={move(event)}
      on.pointerup={lift(event)}
      on.pointerleave={tools.withdraw()}
      on.pointercancel={
        @pointers.cancel(event)
        tools.withdraw()
      }
      on.wheel.prevent={@shown.follow(gestures.wheel(event, always_zooms: true))}
    ></canvas>
    if @has_gpu == true { <Names/> }
    <p id="map-keys">"Arrows aim, and Enter clicks. For a drag, press Enter at each end."</p>
    if @has_gpu == false { <p class="no-gpu">"This page needs WebGPU."</p> }
    <buttons.Buttons
      can_zoom_in={@shown.zoom.scale < most_zoom}
      can_zoom_out={@shown.zoom.scale > 1.0}
      on.zoom={zoom_by(value)}
    />
  </div>
}

view Names() {
  live offices = session.town.offices
  live cell_size = @shown.cell_size()

  <ul class="names" aria-label="Offices" style.font-size="{(@cell_size * 0.4).clamp(6.0, 22.0)}px">
    for office in @offices key office.name {
      (x, y) = @shown.position_of(hex.center(office.cell()))
      <li style.left="{x}px" style.top="{y + @cell_size * 0.66}px">{office.title}</li>
    }
  </ul>
}
