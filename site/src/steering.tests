// Helpers for the tests that work the map by keys, which needs no GPU.
import test_tabs { BrowserTab, css }
import ./rules/hex { Cell }

// The cursor stops at the map's edges, so this leaves it in cell 0.
pub fn go_to_corner(tab: BrowserTab) {
  tab.focus(css("canvas"))
  for _ in 0..hex.columns { tab.press("left") }
  for _ in 0..hex.rows { tab.press("up") }
}

pub fn steer(tab: BrowserTab, edit cursor: Cell, to: Cell) {
  right = to % hex.columns - cursor % hex.columns
  down = to / hex.columns - cursor / hex.columns
  for _ in 0..right.abs() {
    tab.press(if right > 0 { "right" } else { "left" })
  }

  for _ in 0..down.abs() {
    tab.press(if down > 0 { "down" } else { "up" })
  }

  cursor = to
}

pub fn enter_at(tab: BrowserTab, edit cursor: Cell, cell: Cell) {
  steer(tab, edit cursor, cell)
  tab.press("enter")
}
