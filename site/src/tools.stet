// The tool in the user's hand, and what it's about to do.
import shading { Vec2 }
import ./aim { Aim, Deed, Pointer, Tool }
import ./messages
import ./rules/hex { Cell }
import ./rules/layout { Site }
import ./rules/network { Network }
import ./rules/works { Order, Refusal }
import ./session

// Only the last dig can be taken back, so a double click mustn't make two.
const milliseconds_between_digs = 500.0

pub type Preview = nothing | network(Network) | refused(Refusal)

pub var tool = Tool.lay

// The tool is aimed by the pointer, or by the keys' cursor, whichever moved last.
var pointer: Pointer? = none
pub var cursor: Cell? = none

// How the tool was aimed when it was pressed, until it's let go or called off.
var pressed: Aim? = none
pub live dragged_from = @pressed?.from

// Times here are events' own stamps, so they hold at any speed of the town, and on a busy page.
var last_dig_time: F64? = none

// Only Dig up stops at a building that's going.
live going = if @tool == :dig { session.town.going() } else { Map<Cell, Site>() }
live aimed = Aim(@cursor, @pointer, @dragged_from, @going)
pub live hovered = @aimed.at

// The town changes on every frame and its plan seldom does, so this spares the preview its work.
live planned = session.town.planned()
live deed = @tool.deed(@planned.layout, @aimed)
pub live preview = try_out(@planned, @deed)

fn try_out(network: Network, wanted: Deed) -> Preview {
  match wanted {
    :order(order) =>
      :network(works.carry_out(network, order) catch refusal { return :refused(refusal) })
    :refusal(refusal) => :refused(refusal)
    :nothing | :letter(_, _) | :mailbag(_) => :nothing
  }
}

pub fn pick_up(chosen: Tool) { (@tool, @pressed) = (chosen, none) }

pub fn point_at(place: Vec2, reach: F32) {
  hide_cursor()
  @pointer = Pointer { place, cell: @tool.cell_near(@planned.layout, place, reach) }
}

pub fn move_cursor(to: Cell) { @cursor = to }

pub fn hide_cursor() {
  if @cursor.take() is not none { withdraw() }
}

pub fn press(time: F64) {
  if @tool == :dig and @last_dig_time is some(dug) and time - dug < milliseconds_between_digs {
    return
  }

  is_drag = @hovered is some(cell) and @tool.drags_from(@planned.layout, cell)
  @pressed = if is_drag { Aim { ..@aimed, from: @hovered } } else { @aimed }
}

// A key can't be dragged, so it's pressed once at each end.
pub fn press_key(time: F64) {
  if @dragged_from is not none { return release(time) }
  press(time)
  if @dragged_from is none { release(time) }
}

// The tool acts on the cell that it's at now. The rest of the aim is from the press, since a
// building that was going then may have gone by now.
pub fn release(time: F64) {
  began = @pressed else return
  match @tool.deed(@planned.layout, Aim { ..began, at: @hovered }) {
    :nothing => {}
    :order(order) => place_order(order, time)
    :letter(from, to) => session.post_letter(from, to)
    :mailbag(from) => session.post_mailbag(from)
    :refusal(refusal) => messages.order_refused(refusal)
  }

  withdraw()
}

fn place_order(order: Order, time: F64) {
  session.order(order) catch refusal { return messages.order_refused(refusal) }
  if order is :dig(_) { @last_dig_time = time }
}

pub fn withdraw() { (@pointer, @pressed) = (none, none) }
