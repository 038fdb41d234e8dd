// Helpers for the tests that look at the picture.
import shading { Vec2, vec2 }
import test_tabs { BrowserTab, TestColor, css, wait }
import ./browsing { engineer_switch, open_page }
import ./kept
import ./rules/hex
import ./rules/network { Network }
import ./rules/town { Town }
import ./viewport { Viewport }

// A GPU that's done in software is slow, so nothing is drawn until `develop` is called.
// The engineer is sent home, so that only the test changes the tubes.
pub fn open_map(network: Network? = none) -> BrowserTab {
  stored = network.map(built => kept.encode(built, true))
  tab = open_page(stored, features: [:gpu], frame_rate: 20)
  tab.click(engineer_switch)
  develop(tab)
  tab
}

pub fn develop(tab: BrowserTab) {
  tab.set_gpu_drawing(true)
  wait(50ms)
  tab.set_gpu_drawing(false)
}

// The whole map, as a canvas of this tab's size shows it.
pub fn shown(tab: BrowserTab) -> Viewport {
  frame = tab.bounding_box(css("canvas"))
  Viewport { width: frame.width, height: frame.height }
}

pub fn position(tab: BrowserTab, place: Vec2) -> (F64, F64) { shown(tab).position_of(place) }

pub fn color(tab: BrowserTab, place: Vec2) -> TestColor {
  (x, y) = position(tab, place)
  tab.color_at(css("canvas"), x, y)
}

pub fn is_brass(seen: TestColor) -> Bool { seen.r > 70 and seen.r > seen.g > seen.b + 20 }

pub fn is_white(seen: TestColor) -> Bool { min(seen.r, min(seen.g, seen.b)) > 200 }
pub fn is_red(seen: TestColor) -> Bool { seen.r > 150 and seen.r > 2 * max(seen.g, seen.b) }

pub fn place(column: Int, row: Int) -> Vec2 { hex.center(hex.at(column, row)) }

// These lead from the middle of a building to a part of it. An office's enamel and a blower's band
// are the color of their territory.
pub const to_enamel = vec2(0, -0.29)
pub const to_band = vec2(-0.17, -0.65)

// A blower's rim is drawn over the next cell.
pub const to_rim = vec2(-0.85, 0)

// The ring that an office with no tube sends out begins here.
pub const to_calling_ring = vec2(0.68, 0)

// A hand that shakes this much stays in its cell, and still clicks.
pub const shake = vec2(0.05, 0)

pub type Hue = green | blue | pink | other

// Brass has more red than green, and more green than blue, so it's none of the first three.
pub fn hue(seen: TestColor) -> Hue {
  if seen.g > max(seen.r, seen.b) + 10 { return :green }
  if seen.b > max(seen.r, seen.g) + 10 { return :blue }
  if seen.r > seen.b > seen.g + 10 { :pink } else { :other }
}

// The page's town always runs the same way, so a twin says what ought to be in the picture. This
// one is as `open_map` leaves it, one frame on.
pub fn twin_town(network: Network? = none) -> Town {
  var twin = Town.under_way(network)
  for _ in 0..3 { twin.tick() }
  twin
}

// Waits a quarter of a second at a time, until the twin `is_ready`, and then draws.
pub fn develop_when(tab: BrowserTab, edit twin: Town, is_ready: fn(Town) -> Bool) {
  loop {
    for _ in 0..15 { twin.tick() }
    wait(200ms)
    if is_ready(twin) { return develop(tab) }
    wait(50ms)
  }
}

// Time passes much more cheaply with no GPU, so this takes it away, and waits until it's back.
pub fn skip(tab: BrowserTab, edit twin: Town, seconds: Int) {
  tab.lose_gpu(missing_for: 1s * (seconds - 3))
  wait(1s * seconds)
  for _ in 0..seconds * 60 { twin.tick() }
}

pub fn point(tab: BrowserTab, spot: Vec2) {
  (x, y) = position(tab, spot)
  tab.point_at(css("canvas"), x, y)
}

pub fn touch(tab: BrowserTab, spot: Vec2, finger: Int = 1) {
  (x, y) = position(tab, spot)
  tab.finger_down(css("canvas"), x, y, finger: finger)
}

pub fn tap(tab: BrowserTab, spot: Vec2) {
  touch(tab, spot)
  tab.finger_up()
}

pub fn drag(tab: BrowserTab, from: Vec2, to: Vec2) {
  point(tab, from)
  tab.pointer_down()
  point(tab, to)
  tab.pointer_up()
}

pub fn click(tab: BrowserTab, spot: Vec2) { drag(tab, spot, spot) }
