import random
import shading
import test_tabs { BrowserTab, css, wait }
import ./aim { Tool }
import ./browsing { blowers, kept_text, ledger, open_page, open_stopped, wait_for_gauges }
import ./kept
import ./looking
import ./rules/city { Office }
import ./rules/hex { Cell }
import ./rules/sample
import ./rules/town { Town }
import ./rules/works
import ./steering { go_to, line_up, steer }

with test_tabs

test "a blower can be put up with the keyboard alone" {
  tab = open_page()
  for key in ["tab", "b", "down", "enter"] { tab.press(key) }
  wait(1s)
  expect blowers(tab) == ["Jade", "Cobalt", "Rose", "Lime"]
}

// The tool that gives an order, and where it's pressed. It's none if no pointer could give it
// either.
fn strokes(order: works.Order, town: Town) -> (Tool, List<Cell>)? {
  layout = town.planned().layout
  match order {
    :lay(start, end) if start != end and layout.sites.has(start) => (:lay, [start, end])
    :connect(office) if layout.lacks_tube(office) => (:lay, [office, office])
    :split(cell) => (:split, [cell])
    :dig(cell) if layout.sites.has(cell) => (:dig, [cell])
    else => none
  }
}

// The clock is stopped, so a twin that's given the same orders knows which ones should be refused.
test "whatever can be ordered with a pointer can be ordered with keys, and is kept at once" {
  set_time_limit(5m)
  tab = open_stopped()
  var twin = Town.under_way(), rng = random.new(each(1, 2))
  for _ in 0..40 {
    order = sample.any_order(twin.planned(), edit rng)
    (tool, cells) = strokes(order, twin) else continue
    line_up(tab, tool, cells)
    var refusals = List<Text>()
    _ = twin.order(order) catch refusal { refusals.push(refusal.reason) }
    expect tab.texts(css(".refused")) == refusals
    tab.press("enter")
    expect kept_text(tab) == kept.encode(twin.planned(), false)
    if order is :dig(_) { wait(500ms) }
  }

  tab.click("Steady")
  wait(6s)
  network = twin.planned()
  liveries = network.layout.blowers().filter_map(blower => network.livery(blower))
  expect blowers(tab).sorted() == liveries.map(livery => Text(livery.title)).sorted()
}

test "keys post a letter or a mailbag, and Escape calls one off" {
  tab = open_page()
  tab.click("Stop")
  line_up(tab, :post, [Office.old_mint.cell()])
  for key in ["enter", "escape"] { tab.press(key) }
  steer(tab, Office.old_mint.cell(), Office.opera.cell())
  tab.press("space")
  steer(tab, Office.opera.cell(), Office.gazette.cell())
  tab.press("space")
  expect tab.texts(css(".letter")) == ["Your letter for Gazette waits at Opera."]

  // A key that's held down counts once.
  tab.press("enter")
  tab.key_down("enter")
  for _ in 0..4 { tab.key_repeat("enter") }
  tab.key_up("enter")
  wait_for_gauges()
  expect ledger(tab)[0] == Town.under_way().post.posted + 1 + 11
}

test "the cursor shows on open ground, and a zoomed map follows it" {
  set_time_limit(20m)
  tab = looking.open_map()
  ring = looking.place(2, 4) + shading.vec2(0.62, 0)
  go_to(tab, hex.at(2, 4), shown: looking.shown(tab))
  expect not looking.is_white(looking.color(tab, ring))
  looking.develop(tab)
  expect looking.is_white(looking.color(tab, ring))

  for _ in 0..2 { tab.click("Zoom in") }

  // The cursor stops at the map's edges, so this leaves it in the first cell.
  tab.focus(css("canvas"))
  for _ in 0..hex.columns { tab.press("left") }
  for _ in 0..hex.rows { tab.press("up") }
  frame = tab.bounding_box(css("canvas"))
  tour = [Office.northgate, :east_station, :infirmary]
  for at, office in tour {
    steer(tab, tour.get(at - 1)?.cell() else hex.at(0, 0), office.cell())
    name = tab.bounding_box(css(".names li", text: office.title))
    expect 0.0 < name.x + name.width / 2.0 < frame.width and 0.0 < name.y < frame.height
  }
}

test "the map can't be zoomed out at first, nor in more than three times" {
  tab = open_stopped()
  expect tab.is_disabled("Zoom out")
  for _ in 0..3 { tab.click("Zoom in") }
  expect tab.is_disabled("Zoom in") and tab.is_enabled("Zoom out")
}
