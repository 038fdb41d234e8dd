// Helpers for the tests that work the map by keys, which needs no GPU.
import test_tabs { BrowserTab, css }
import ./aim { Tool }
import ./browsing { engineer_switch }
import ./rules/city { Office }
import ./rules/hex { Cell }
import ./rules/sample
import ./viewport { Viewport }

pub table key_of(tool: Tool) -> Str {
  :lay   => "t"
  :split => "b"
  :dig   => "d"
  :post  => "l"
}

// Picks up a tool, and presses Enter at each cell.
pub fn use(tab: BrowserTab, tool: Tool, cells: [Cell]) {
  line_up(tab, tool, cells)
  tab.press("enter")
}

// The same, but for the last Enter.
pub fn line_up(tab: BrowserTab, tool: Tool, cells: [Cell]) {
  tab.press(key_of(tool))
  go_to(tab, cells[0])
  for at in 1..cells.size {
    tab.press("enter")
    steer(tab, cells[at - 1], cells[at])
  }
}

// Puts the cursor in a cell, wherever it was. Only a map that's drawn has a size and a zoom, so a
// test with a GPU says what's `shown`.
pub fn go_to(tab: BrowserTab, cell: Cell, shown: Viewport = Viewport {}) {
  // The cursor goes with the focus, and Enter brings it back in the middle of the map.
  tab.focus(engineer_switch)
  tab.press_in(css("canvas"), "enter")
  steer(tab, hex.nearest(shown.place_at(shown.width / 2.0, shown.height / 2.0)), cell)
}

// Presses the arrows that take the cursor from one cell to another.
pub fn steer(tab: BrowserTab, from: Cell, to: Cell) {
  right = to % hex.columns - from % hex.columns
  down = to / hex.columns - from / hex.columns
  for _ in 0..right.abs() {
    tab.press(if right > 0 { "right" } else { "left" })
  }

  for _ in 0..down.abs() {
    tab.press(if down > 0 { "down" } else { "up" })
  }
}

// Posts a letter, and returns where the cabinet says that it is, as in "waits at Opera.". That
// shows whether the first office is open, and has a route to the second.
pub fn send_letter(tab: BrowserTab, from: Office, to: Office) -> ignorable Text {
  use(tab, :post, [from.cell(), to.cell()])
  [words] = tab.texts(css(".letter")) else panic("no letter is on show")
  words.strip_prefix("Your letter for {to.title} ") else panic("another letter is on show")
}

// Gives `sample.crossing_orders` by keys.
pub fn make_crossing(tab: BrowserTab) {
  use(tab, :dig, [hex.at(3, 6)])
  use(tab, :split, [sample.lime])
  use(tab, :lay, [sample.lime, Office.old_mint.cell()])
}
