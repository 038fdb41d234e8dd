import random
import shading { direction, vec2 }
import test_tabs { BrowserTab, becomes_true, css, wait }
import ./aim { Tool }
import ./browsing {
  blowers, confirm_start_again, keeps, kept_text, ledger, notices, open_stopped, open_town,
  wait_for_gauges,
}
import ./kept
import ./looking { open_map, place, shake, to_enamel, to_rim }
import ./pace { Speed }
import ./rules/city { Office }
import ./rules/hex
import ./rules/sample
import ./rules/town { Town }
import ./steering { go_to, make_crossing, use }

with test_tabs

test "on a phone, a finger posts a letter from anywhere near one office to anywhere near another" {
  set_time_limit(20m)
  tab = open_map()
  tab.resize(390, 800)
  wait(100ms)
  tab.click("Stop")
  tab.click("Post a letter")
  for turn, from in Office.all[..12] {
    to = Office.all[(turn + 5) % 12]
    miss = direction(F32(turn)) * 1.2
    looking.touch(tab, hex.center(from.cell()) + miss)
    (to_x, to_y) = looking.position(tab, hex.center(to.cell()) - miss)
    tab.finger_move(css("canvas"), to_x, to_y)
    tab.finger_up()
    expect tab.texts(css(".letter")) == ["Your letter for {to.title} waits at {from.title}."]
  }
}

test "Escape calls off a dig, even if the hand shakes before it lets go" {
  set_time_limit(20m)
  tab = open_map()
  tab.click("Dig up")
  looking.point(tab, place(9, 6))
  tab.pointer_down()
  tab.press("escape")
  looking.point(tab, place(9, 6) + shake)
  tab.pointer_up()
  wait(3s)
  expect blowers(tab) == ["Jade", "Cobalt", "Rose"]
}

test "a second finger calls off a dig, and one finger's tap then makes it" {
  set_time_limit(20m)
  tab = open_map()
  tab.click("Stop")
  tab.click("Dig up")
  looking.touch(tab, place(4, 4))
  looking.touch(tab, place(20, 14), finger: 2)
  for finger in [2, 1] { tab.finger_up(finger: finger) }
  expect keeps(tab, []) and tab.is_disabled("Undo")

  looking.tap(tab, place(4, 4))
  expect keeps(tab, [:dig(hex.at(4, 4))]) and tab.is_enabled("Undo")
}

// At an office, each tool leaves a trace at once: a refusal, or a mailbag in the ledger.
test "whatever the tool, a press that a key has called off does nothing, and the next one works" {
  set_time_limit(20m)
  tab = open_map()
  tab.click("Stop")
  wait_for_gauges()
  (opera, figures) = (place(15, 9), ledger(tab))
  for tool in Tool.all {
    for key in ["escape", "t", "b", "d", "l"] {
      for slip in [vec2(0, 0), shake, place(3, 2) - opera] {
        tab.click(tool.label)
        looking.point(tab, opera)
        tab.pointer_down()
        tab.press(key)
        looking.point(tab, opera + slip)
        tab.pointer_up()
        expect tab.count(css(".toast")) == 0
      }
    }
  }

  wait_for_gauges()
  expect ledger(tab) == figures
  tab.click("Dig up")
  looking.click(tab, opera)
  expect tab.has_text(css(".toast"), "can be dug up")
}

// An office's enamel is the color of its territory, and ivory if it has no tube.
fn offices_without_tubes(tab: BrowserTab) -> List<Office> {
  tab.click("Steady")
  tab.lose_gpu(missing_for: 3s)
  wait(6s)
  looking.develop(tab)
  Office.all[..12].filter(
    office => looking.hue(looking.color(tab, hex.center(office.cell()) + to_enamel)) == :other
  )
}

test "a double click on Jade only merges it, and a later click digs up the tube in its place" {
  set_time_limit(20m)
  tab = open_map()
  speed = each("Steady", "Stop")
  tab.click(speed)
  tab.click("Dig up")
  looking.click(tab, place(9, 6))
  wait(150ms)
  looking.click(tab, place(9, 6))
  expect offices_without_tubes(tab) == []
  expect blowers(tab).sorted() == ["Cobalt", "Rose"]

  tab.click(speed)
  looking.click(tab, place(9, 6))
  expect offices_without_tubes(tab) == [:northgate, :old_mint]
}

type Hand = mouse | finger | keyboard

fn Hand.click(self, tab: BrowserTab, cell: Cell) {
  match self {
    :mouse => looking.click(tab, hex.center(cell))
    :finger => looking.tap(tab, hex.center(cell))
    :keyboard => {
      go_to(tab, cell, shown: looking.shown(tab))
      tab.press("enter")
    }
  }
}

// These blowers have no tubes, so each goes at once and leaves the others as they were. They're
// clear of the notice that shows while there's no GPU.
const lone_blowers = [
  ("Lime", hex.at(19, 17)),
  ("Violet", hex.at(14, 15)),
  ("Flame", hex.at(17, 15)),
  ("Azure", hex.at(16, 17)),
  ("Pearl", hex.at(20, 15)),
]

test "by any hand and at any speed, a click digs just if the last dig was half a second ago" {
  set_time_limit(20m)
  tab = open_map()
  tab.lose_gpu(missing_for: 10m)
  var rng = random.new(1), met = Set<(Hand, Bool)>()
  for speed in Speed.all {
    confirm_start_again(tab)
    tab.click(speed.label)
    tab.click("Add blower")
    for (_, cell) in lone_blowers { looking.click(tab, hex.center(cell)) }
    tab.click("Dig up")

    var left: List<Text> = ["Jade", "Cobalt", "Rose"], since_dig = 500ms
    for (name, cell) in lone_blowers {
      (hand, gap) = (Hand.all[rng.below(3)], [10ms, 250ms, 490ms, 500ms][rng.below(4)])
      hand.click(tab, cell)
      met.add((hand, since_dig < 500ms))
      if since_dig < 500ms { left.push(name) } else { since_dig = 0ms }
      wait(gap)
      since_dig += gap
    }

    wait(500ms)
    expect blowers(tab).sorted() == left.sorted()
  }

  expect met.size == 6
}

test "only a dig that was made starts the pause, and it holds up no other tool" {
  set_time_limit(5m)
  tab = open_town()
  (lime, violet) = (lone_blowers[0].1, lone_blowers[1].1)
  use(tab, :split, [lime])
  use(tab, :dig, [Office.opera.cell(), lime])
  use(tab, :split, [lime, violet])

  // Picking the tool up again doesn't end the pause, and a click that's ignored gets no refusal.
  use(tab, :dig, [violet, Office.opera.cell()])
  wait_for_gauges()
  expect blowers(tab).sorted() == ["Cobalt", "Jade", "Lime", "Rose", "Violet"]
  expect notices(tab) == ["Only a tube, a transfer box or a blower can be dug up."]
}

test "the second click of a slow double click is ignored, however late it's let go" {
  set_time_limit(20m)
  tab = open_map()
  tab.click("Dig up")
  looking.click(tab, place(9, 6))
  wait(400ms)
  looking.point(tab, place(9, 6))
  tab.pointer_down()
  wait(200ms)
  tab.pointer_up()
  expect offices_without_tubes(tab) == []
}

test "a blower on a crossing is refused, and so is a drag to one or from one" {
  set_time_limit(5m)
  tab = open_stopped()
  make_crossing(tab)
  for (tool, cells) in [
    (Tool.split, [sample.crossing].list()),
    (Tool.lay, [sample.lime, sample.crossing].list()),
    (Tool.lay, [sample.crossing, hex.at(10, 10)].list()),
  ] {
    use(tab, tool, cells)
    expect notices(tab) == ["That's a crossing, and nothing can be built on one."]
    wait(6s)
  }

  expect keeps(tab, sample.crossing_orders)
}

const already_going = "That's already going, and is waiting for a volley."

// Stops the clock, and orders a merge that has to wait for a volley.
fn merge_jade(tab: BrowserTab) {
  tab.click("Stop")
  tab.click("Dig up")
  looking.click(tab, place(9, 6))
  wait(1s)
}

test "while Jade's merge waits, a dig on Jade or on its box is refused, and Undo brings Jade back" {
  set_time_limit(20m)
  tab = open_map()
  merge_jade(tab)
  for turn, spot in [place(9, 6), place(9, 6) + to_rim, place(17, 6)] {
    looking.click(tab, spot)
    expect keeps(tab, [:dig(hex.at(9, 6))])
    expect notices(tab) == List<Text>.filled(turn + 1, already_going)
    wait(1s)
  }

  tab.click("Undo")
  wait_for_gauges()
  expect keeps(tab, []) and blowers(tab) == ["Jade", "Cobalt", "Rose"]
}

test "once Jade has gone, all the offices have tubes, and a click there digs up the one in its place" {
  set_time_limit(20m)
  tab = open_map()
  merge_jade(tab)
  expect offices_without_tubes(tab) == []
  looking.click(tab, place(9, 6))
  expect offices_without_tubes(tab) == [:northgate, :old_mint]
}

test "a building that's going gets no more red marks from Dig up than its order gave it" {
  set_time_limit(20m)
  tab = open_map()
  merge_jade(tab)
  branch = place(4, 5)
  looking.point(tab, place(9, 6) + to_rim)
  looking.develop(tab)
  expect not looking.is_red(looking.color(tab, branch))

  // Just beyond the rim is a tube, which may be dug up.
  looking.point(tab, place(8, 6))
  looking.develop(tab)
  expect looking.is_red(looking.color(tab, branch))
}

type Removal = merge | box | lone_blower | undone_split

// Stops the clock with that waiting and Dig up in hand, and returns the buildings that it takes
// out.
fn Removal.leave_waiting(self, tab: BrowserTab, edit twin: Town) -> List<Cell> {
  // A volley holds up the first dig, and so any after it.
  digs: List<Cell> = match self {
    :merge => [hex.at(9, 6)]
    :box => [hex.at(3, 6), hex.at(24, 14)]
    :lone_blower => [hex.at(3, 6), hex.at(12, 14)]
    :undone_split => []
  }

  if self == :undone_split {
    tab.click("Add blower")
    looking.click(tab, place(30, 8))
    twin.order(:split(hex.at(30, 8)))
    looking.develop_when(tab, edit twin, town => town.post.air.volleys.has(hex.at(30, 8)))
    tab.click("Undo")
    _ = twin.undo()
  }

  tab.click("Stop")
  tab.click("Dig up")
  for cell in digs {
    looking.click(tab, hex.center(cell))
    twin.order(:dig(cell))
    wait(500ms)
  }

  built = twin.post.network.layout
  built.sites.keys()
    .filter(cell => built.is_building(cell) and not twin.planned().layout.is_building(cell))
}

// The message is left to fade, so that it covers none of the map.
fn expect_refusal(tab: BrowserTab) {
  expect notices(tab) == [already_going]
  wait(6s)
}

test "whatever is to take a building out, no hand digs anything by way of any part of it" {
  set_time_limit(20m)
  network = sample.city_after([:split(hex.at(12, 14))])
  tab = open_map(network)
  var twin = looking.twin_town(network), rng = random.new(1)
  doomed = each(Removal.all).leave_waiting(tab, edit twin)
  ordered = kept.encode(twin.planned(), false)
  expect doomed.size > 0 and kept_text(tab) == ordered
  tab.set_frame_rate(1)
  wait(6s)
  for cell in doomed {
    rim: F32 = if twin.post.network.layout.piece(cell) == :transfer_box { 0.62 } else { 0.88 }
    for turn in 0..12 {
      spot = hex.center(cell) + direction(F32(turn) * 0.52) * rim * F32(rng.float()).sqrt().sqrt()

      // The pointer may have come there with another tool.
      tab.press("t")
      looking.point(tab, spot)
      tab.press("d")
      expect tab.texts(css(".hint")) == [already_going]
      looking.click(tab, spot)
      expect_refusal(tab)
    }

    for hand in Hand.all {
      hand.click(tab, cell)
      expect_refusal(tab)
    }

    expect kept_text(tab) == ordered
  }
}

test "a press that begins on a building that's going digs nothing, though it has gone by the end" {
  set_time_limit(20m)
  tab = open_map()
  merge_jade(tab)
  looking.point(tab, place(9, 6))
  tab.pointer_down()
  tab.press("s")
  expect becomes_true(5s, () => blowers(tab).size == 2)
  tab.pointer_up()
  expect keeps(tab, [:dig(hex.at(9, 6))]) and notices(tab) == [already_going]
}
