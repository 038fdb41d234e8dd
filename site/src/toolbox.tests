// Undo, as it's worked on the page. rules/undo.tests looks at the paths and the capsules.
import test_tabs { BrowserTab, becomes_true, css, open_tab, wait }
import ./kept
import ./rules/city { Office }
import ./rules/hex { Cell }
import ./rules/sample
import ./rules/works { Order }
import ./steering { enter_at, go_to_corner, notices, open_town }

with test_tabs

const taken_back = "Your last order has been taken back."
const engineer_switch = "Let the city engineer build too"
const northgate_tube = hex.at(4, 4)

fn open_stopped() -> BrowserTab {
  tab = open_town()
  tab.press("s")
  tab
}

// Picks up a tool by its key, and presses Enter at each cell.
fn use(tab: BrowserTab, key: Str, cells: [Cell]) {
  var cursor: Cell = 0
  go_to_corner(tab)
  tab.press(key)
  for cell in cells { enter_at(tab, edit cursor, cell) }
}

fn run(tab: BrowserTab, speed: Str, time: Duration) {
  tab.click(speed)
  wait(time)
  tab.click("Stop")
}

fn keeps(tab: BrowserTab, orders: [Order]) -> Bool {
  tab.stored(:local, "network") == kept.encode(sample.city_after(orders), false)
}

// The gauges are read four times a second.
fn gauges(tab: BrowserTab, selector: Str) -> List<Text> {
  wait(250ms)
  tab.texts(css(selector))
}

test "Ctrl+Z or Command+Z takes back a dig at once, and does nothing while Undo is grayed out" {
  set_time_limit(5m)
  tab = open_stopped()
  key = each("ctrl+z", "meta+z")
  tab.press(key)
  expect tab.is_disabled("Undo") and notices(tab) == [] and keeps(tab, [])

  use(tab, "d", [northgate_tube])
  for other in ["z", "ctrl+shift+z"] { tab.press(other) }
  expect tab.is_enabled("Undo") and keeps(tab, [:dig(northgate_tube)])
  tab.press(key)
  expect tab.is_disabled("Undo") and notices(tab) == [taken_back] and keeps(tab, [])

  // The pause between digs goes on.
  tab.press("enter")
  expect tab.is_disabled("Undo") and keeps(tab, [])

  wait(6s)
  tab.press(key)
  expect tab.is_disabled("Undo") and notices(tab) == [] and keeps(tab, [])
}

test "Undo takes Violet alone, past a refusal and a letter, and leaves the rest as it is" {
  set_time_limit(5m)
  tab = open_stopped()
  use(tab, "b", [hex.at(12, 14), hex.at(17, 12), hex.at(10, 6)])
  expect notices(tab) == ["A blower needs a spot that's clear of other buildings."]
  use(tab, "l", [Office.northgate.cell(), Office.opera.cell()])
  expect gauges(tab, ".controllers b")[3..] == ["Lime", "Violet"]
  ledger = gauges(tab, ".ledger dd")

  tab.click("Undo")
  expect gauges(tab, ".controllers b")[3..] == ["Lime"] and gauges(tab, ".ledger dd") == ledger
  expect tab.texts(css(".letter")) == ["Your letter for Opera waits at Northgate."]
  expect tab.texts(css("aside [aria-pressed=true]")) == ["Post a letter", "Stop"]
  use(tab, "b", [hex.at(30, 18)])
  expect gauges(tab, ".controllers b")[3..] == ["Lime", "Violet"]
}

test "Undo calls off the blower that waits, and the dig before it is carried out" {
  set_time_limit(5m)
  tab = open_stopped()
  use(tab, "d", [hex.at(3, 6)])
  use(tab, "b", [hex.at(12, 14)])
  tab.click("Undo")
  run(tab, "Steady", 5s)
  expect gauges(tab, ".controllers b").size == 3 and keeps(tab, [:dig(hex.at(3, 6))])
  use(tab, "l", [Office.old_mint.cell(), Office.opera.cell()])
  expect tab.has_text(css(".letter"), "needs a tube onward from Old Mint")
}

test "a crossing comes back as it was, and a reload opens on it with nothing to undo" {
  set_time_limit(5m)
  tab = open_stopped()
  use(tab, "d", [hex.at(3, 6)])
  run(tab, "Steady", 3s)
  use(tab, "b", [sample.lime])
  use(tab, "t", [sample.lime, Office.old_mint.cell()])
  for cell in [sample.lime, sample.crossing] {
    wait(500ms)
    use(tab, "d", [cell])
    expect keeps(tab, sample.crossing_orders + [:dig(cell)])
    tab.click("Undo")
    expect keeps(tab, sample.crossing_orders)
  }

  tab.reload()
  expect tab.is_disabled("Undo") and notices(tab) == []

  // The switch is a change, so the page writes out the network that it opened on.
  for _ in 0..2 { tab.click(engineer_switch) }
  expect keeps(tab, sample.crossing_orders)
}

test "digging up a full box and undoing that leaves the ledger as it was" {
  set_time_limit(5m)
  tab = open_town()
  run(tab, "Steady", 7s)
  (clock, ledger) = (gauges(tab, ".clock"), gauges(tab, ".ledger dd"))
  use(tab, "d", [hex.at(17, 6)])
  expect keeps(tab, [:dig(hex.at(17, 6))])
  tab.click("Undo")
  expect keeps(tab, []) and gauges(tab, ".ledger dd") == ledger and gauges(tab, ".clock") == clock
}

test "the tube that the engineer has laid since goes too, and the engineer stays on" {
  set_time_limit(5m)
  tab = open_tab("/")
  tab.set_frame_rate(4)
  use(tab, "d", [northgate_tube])
  wait(500ms)
  use(tab, "d", [hex.at(30, 8)])
  expect becomes_true(10s, () => tab.is_visible("The engineer has laid a tube to Northgate."))
  tab.click("Stop")
  tab.click("Undo")
  expect tab.is_checked(engineer_switch)
  expect tab.stored(:local, "network")
    == kept.encode(sample.city_after([:dig(northgate_tube)]), true)
}

test "the engineer grows the whole city with nothing to undo, and a stopped clock keeps an offer" {
  set_time_limit(10m)
  tab = open_tab("/")
  tab.set_frame_rate(4)
  tab.click("Fast")
  expect becomes_true(10m, () => {
    expect tab.is_disabled("Undo")
    kept.decode(tab.stored(:local, "network") else "") is some(found)
      and city.offices_in(found.network).size == 26
  })

  tab.click(engineer_switch)
  use(tab, "d", [northgate_tube])
  run(tab, "Steady", 59s)
  wait(2m)
  expect tab.is_enabled("Undo")
  run(tab, "Steady", 2s)
  expect tab.is_disabled("Undo")
}

test "at Fast, the offer lasts 20 seconds" {
  set_time_limit(5m)
  tab = open_stopped()
  use(tab, "d", [northgate_tube])
  run(tab, "Fast", 19500ms)
  expect tab.is_enabled("Undo")
  run(tab, "Fast", 1s)
  tab.press("ctrl+z")
  expect tab.is_disabled("Undo") and not notices(tab).has(taken_back)
}

test "a reload ends the offer, and so does starting again, unless that's declined" {
  set_time_limit(5m)
  tab = open_stopped()
  use(tab, "d", [northgate_tube])
  tab.click("Start again")
  tab.click("Cancel")
  expect tab.is_enabled("Undo")
  tab.click("Start again")
  tab.click("Go back")
  expect tab.is_disabled("Undo")

  wait(500ms)
  use(tab, "d", [northgate_tube])
  expect tab.is_enabled("Undo")
  tab.reload()
  tab.press("ctrl+z")
  expect tab.is_disabled("Undo") and keeps(tab, [:dig(northgate_tube)])
}

test "an office that opened before an undo is still there after a reload" {
  set_time_limit(5m)
  tab = open_town()
  use(tab, "d", [northgate_tube])
  wait(16s)
  tab.click("Undo")
  tab.reload()
  for (office, news) in [
    (Office.northgate, "waits at Northgate"),
    (:cathedral, "needs a tube onward from Cathedral"),
  ] {
    use(tab, "l", [office.cell(), Office.opera.cell()])
    expect tab.has_text(css(".letter"), news)
  }
}

test "Undo is just under the tools, and keys work with the focus on it or on the switch" {
  set_time_limit(5m)
  tab = open_stopped()
  (dig, undo) = (tab.bounding_box("Dig up"), tab.bounding_box("Undo"))
  expect undo.x == dig.x and 0.0 < undo.y - (dig.y + dig.height) <= 10.0

  use(tab, "b", [hex.at(12, 14)])
  tab.press_in(engineer_switch, "ctrl+z")
  expect keeps(tab, [])

  use(tab, "b", [hex.at(12, 14)])
  tab.click("Undo")
  tab.press("d")
  expect tab.texts(css("aside [aria-pressed=true]")) == ["Dig up", "Stop"] and keeps(tab, [])
}
