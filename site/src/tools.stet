// The tool in the user's hand, and what it's about to do.
import shading { Vec2 }
import ./aim { Aim, Tool }
import ./messages
import ./rules/hex { Cell }
import ./rules/layout { Site }
import ./rules/network { Network }
import ./rules/works { Refusal }
import ./session

// Only the last dig can be taken back, so a double click mustn't make two.
const milliseconds_between_digs = 500.0

pub type Preview = nothing | network(Network) | refused(Refusal)

pub var tool = Tool.lay
pub var dragged_from: Cell? = none

// The tool is aimed by the pointer, or by the keys' cursor, whichever moved last.
var pointer: Vec2? = none
var pointed_at: Cell? = none
pub var cursor: Cell? = none
pub live hovered = @cursor else @going_under_pointer else @pointed_at

// Tools work on the network as ordered. But the map still shows a building that's going, so Dig up
// stops at that, and doesn't reach what's to take its place.
live going = if @tool == :dig { session.town.going() } else { Map<Cell, Site>() }
live going_under_pointer = aim.building_over(@going, try @pointer)
live is_on_going = @hovered is some(cell) and @going.has(cell)

// Letting go only does something after a press that hasn't been called off.
var is_pressed = false

// The building may have gone by the time that a press on it is let go.
var began_on_going = false

// Times here are events' own stamps, so they hold at any speed of the town, and on a busy page.
var last_dig_time: F64? = none

// The town changes on every frame and its plan seldom does, so this spares the preview its work.
live planned = session.town.planned()
live order = @tool.order(@planned.layout, Aim { at: try @hovered, from: @dragged_from })

pub live preview = if @is_on_going {
  Preview.refused(:already_going)
} else {
  try_out(@planned, @order)
}

fn try_out(network: Network, wanted: works.Order?) -> Preview {
  :network(works.carry_out(network, wanted else return :nothing) catch refusal {
    return :refused(refusal)
  })
}

pub fn pick_up(chosen: Tool) { (@tool, @dragged_from, @is_pressed) = (chosen, none, false) }

pub fn point_at(place: Vec2, reach: F32) {
  hide_cursor()
  (@pointer, @pointed_at) = (place, @tool.cell_near(@planned.layout, place, reach))
}

pub fn move_cursor(to: Cell) { @cursor = to }

pub fn hide_cursor() {
  if @cursor.take() is not none { withdraw() }
}

pub fn press(time: F64) {
  if @tool == :dig and @last_dig_time is some(dug) and time - dug < milliseconds_between_digs {
    return
  }

  (@is_pressed, @began_on_going) = (true, @is_on_going)
  if @hovered is some(cell) and @tool.drags_from(@planned.layout, cell) { @dragged_from = cell }
}

// A key can't be dragged, so it's pressed once at each end.
pub fn press_key(time: F64) {
  if @dragged_from is not none { return release(time) }
  press(time)
  if @dragged_from is none { release(time) }
}

pub fn release(time: F64) {
  if not @is_pressed { return }
  if @began_on_going {
    messages.order_refused(:already_going)
  } else if @order is some(wanted) {
    _ = place_order(wanted, time) catch refusal { messages.order_refused(refusal) }
  } else if @tool == :post and (@dragged_from, @hovered) is (some(from), some(to)) {
    if from == to { session.post_mailbag(from) } else { session.post_letter(from, to) }
  }

  withdraw()
}

fn place_order(wanted: works.Order, time: F64) {
  session.order(wanted)
  if wanted is :dig(_) { @last_dig_time = time }
}

pub fn withdraw() {
  (@pointer, @pointed_at, @dragged_from, @is_pressed) = (none, none, none, false)
}
