// Undo, as it's worked on the page. rules/undo.tests looks at the paths and the capsules.
import test_tabs { BrowserTab, becomes_true, css, wait }
import ./browsing {
  blowers, confirm_start_again, engineer_switch, keeps, kept_offices, kept_text, ledger, notices,
  open_page, open_stopped, open_town, pressed, run, wait_for_gauges,
}
import ./kept
import ./rules/city { Office }
import ./rules/hex
import ./rules/sample
import ./steering { send_letter, use }

with test_tabs

const taken_back = "Your last order has been taken back."
const northgate_tube = hex.at(4, 4)

test "Ctrl+Z or Command+Z takes back a dig at once, and does nothing while Undo is grayed out" {
  set_time_limit(5m)
  tab = open_stopped()
  key = each("ctrl+z", "meta+z")
  tab.press(key)
  expect tab.is_disabled("Undo") and notices(tab) == [] and keeps(tab, [])

  use(tab, :dig, [northgate_tube])
  for other in ["z", "ctrl+shift+z"] { tab.press(other) }
  expect tab.is_enabled("Undo") and keeps(tab, [:dig(northgate_tube)])
  tab.press(key)
  expect tab.is_disabled("Undo") and notices(tab) == [taken_back] and keeps(tab, [])

  // The pause between digs goes on.
  tab.press("enter")
  expect tab.is_disabled("Undo") and keeps(tab, [])

  wait(6s)
  tab.press(key)
  expect tab.is_disabled("Undo") and notices(tab) == [] and keeps(tab, [])
}

test "Undo takes Violet alone, past a refusal and a letter, and leaves the rest as it is" {
  set_time_limit(5m)
  tab = open_stopped()
  use(tab, :split, [hex.at(12, 14), hex.at(17, 12), hex.at(10, 6)])
  expect notices(tab) == ["A blower needs a spot that's clear of other buildings."]
  send_letter(tab, :northgate, :opera)
  wait_for_gauges()
  expect blowers(tab)[3..] == ["Lime", "Violet"]
  figures = ledger(tab)

  tab.click("Undo")
  wait_for_gauges()
  expect blowers(tab)[3..] == ["Lime"] and ledger(tab) == figures
  expect tab.texts(css(".letter")) == ["Your letter for Opera waits at Northgate."]
  expect pressed(tab) == ["Post a letter", "Stop"]
  use(tab, :split, [hex.at(30, 18)])
  wait_for_gauges()
  expect blowers(tab)[3..] == ["Lime", "Violet"]
}

test "Undo calls off the blower that waits, and the dig before it is carried out" {
  set_time_limit(5m)
  tab = open_stopped()
  use(tab, :dig, [hex.at(3, 6)])
  use(tab, :split, [hex.at(12, 14)])
  tab.click("Undo")
  run(tab, "Steady", 5s)
  wait_for_gauges()
  expect blowers(tab).size == 3 and keeps(tab, [:dig(hex.at(3, 6))])
  expect send_letter(tab, :old_mint, :opera) == "needs a tube onward from Old Mint."
}

test "once a new blower in Jade's place is undone, Jade is going again" {
  tab = open_stopped()
  jade = city.first_blowers[0]
  use(tab, :dig, [jade])
  use(tab, :split, [jade])
  ordered = kept.decode(kept_text(tab) else "") else panic("nothing is kept")
  expect notices(tab) == [] and ordered.network.layout == city.first_network().layout

  tab.click("Undo")
  wait(1s)
  expect keeps(tab, [:dig(jade)]) and blowers(tab) == ["Jade", "Cobalt", "Rose"]
  use(tab, :dig, [jade])
  expect notices(tab) == ["That's already going, and is waiting for a volley.", taken_back]
}

test "a crossing comes back as it was, and a reload opens on it with nothing to undo" {
  set_time_limit(5m)
  tab = open_stopped()
  use(tab, :dig, [hex.at(3, 6)])
  run(tab, "Steady", 3s)
  use(tab, :split, [sample.lime])
  use(tab, :lay, [sample.lime, Office.old_mint.cell()])
  for cell in [sample.lime, sample.crossing] {
    wait(500ms)
    use(tab, :dig, [cell])
    expect keeps(tab, sample.crossing_orders + [:dig(cell)])
    tab.click("Undo")
    expect keeps(tab, sample.crossing_orders)
  }

  tab.reload()
  expect tab.is_disabled("Undo") and notices(tab) == []

  // The switch is a change, so the page writes out the network that it opened on.
  for _ in 0..2 { tab.click(engineer_switch) }
  expect keeps(tab, sample.crossing_orders)
}

test "digging up a full box and undoing that leaves the ledger as it was" {
  set_time_limit(5m)
  tab = open_town()
  run(tab, "Steady", 7s)
  wait_for_gauges()
  (clock, figures) = (tab.texts(css(".clock")), ledger(tab))
  use(tab, :dig, [hex.at(17, 6)])
  expect keeps(tab, [:dig(hex.at(17, 6))])
  tab.click("Undo")
  wait_for_gauges()
  expect keeps(tab, []) and ledger(tab) == figures and tab.texts(css(".clock")) == clock
}

test "the tube that the engineer has laid since goes too, and the engineer stays on" {
  set_time_limit(5m)
  tab = open_page()
  use(tab, :dig, [northgate_tube])
  wait(500ms)
  use(tab, :dig, [hex.at(30, 8)])
  expect becomes_true(10s, () => tab.is_visible("The engineer has laid a tube to Northgate."))
  tab.click("Stop")
  tab.click("Undo")
  expect tab.is_checked(engineer_switch)
  expect keeps(tab, [:dig(northgate_tube)], has_engineer: true)
}

test "the engineer grows the whole city with nothing to undo, and a stopped clock keeps an offer" {
  set_time_limit(10m)
  tab = open_page()
  tab.click("Fast")
  expect becomes_true(10m, () => {
    expect tab.is_disabled("Undo")
    kept_offices(tab).size == 26
  })

  tab.click(engineer_switch)
  use(tab, :dig, [northgate_tube])
  run(tab, "Steady", 59s)
  wait(2m)
  expect tab.is_enabled("Undo")
  run(tab, "Steady", 2s)
  expect tab.is_disabled("Undo")
}

test "at Fast, the offer lasts 20 seconds" {
  set_time_limit(5m)
  tab = open_stopped()
  use(tab, :dig, [northgate_tube])
  run(tab, "Fast", 19500ms)
  expect tab.is_enabled("Undo")
  run(tab, "Fast", 1s)
  tab.press("ctrl+z")
  expect tab.is_disabled("Undo") and not notices(tab).has(taken_back)
}

test "a reload ends the offer, and so does starting again, unless that's declined" {
  set_time_limit(5m)
  tab = open_stopped()
  use(tab, :dig, [northgate_tube])
  tab.click("Start again")
  tab.click("Cancel")
  expect tab.is_enabled("Undo")
  confirm_start_again(tab)
  expect tab.is_disabled("Undo")

  wait(500ms)
  use(tab, :dig, [northgate_tube])
  expect tab.is_enabled("Undo")
  tab.reload()
  tab.press("ctrl+z")
  expect tab.is_disabled("Undo") and keeps(tab, [:dig(northgate_tube)])
}

test "an office that opened before an undo is still there after a reload" {
  set_time_limit(5m)
  tab = open_town()
  use(tab, :dig, [northgate_tube])
  wait(16s)
  tab.click("Undo")
  tab.reload()
  expect send_letter(tab, :northgate, :opera) == "waits at Northgate."
  expect send_letter(tab, :cathedral, :opera) == "needs a tube onward from Cathedral."
}

test "Undo is just under the tools, and keys work with the focus on it or on the switch" {
  set_time_limit(5m)
  tab = open_stopped()
  (dig, undo) = (tab.bounding_box("Dig up"), tab.bounding_box("Undo"))
  expect undo.x == dig.x and 0.0 < undo.y - (dig.y + dig.height) <= 10.0

  use(tab, :split, [hex.at(12, 14)])
  tab.press_in(engineer_switch, "ctrl+z")
  expect keeps(tab, [])

  use(tab, :split, [hex.at(12, 14)])
  tab.click("Undo")
  tab.press("d")
  expect pressed(tab) == ["Dig up", "Stop"] and keeps(tab, [])
}
