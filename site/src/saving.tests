import test_tabs { BrowserTab, becomes_true, css, wait }
import ./browsing {
  blowers, confirm_start_again, engineer_switch, keeps, kept_offices, kept_text, ledger, notices,
  open_page, open_stopped, open_town, wait_for_gauges,
}
import ./report { Report }
import ./rules/city { Office }
import ./rules/hex
import ./rules/running
import ./rules/sample
import ./rules/town { Town }
import ./rules/works { Order }
import ./steering { make_crossing, send_letter, use }

with test_tabs

fn stop_during_volley(tab: BrowserTab, office: Office) {
  loop {
    tab.click("Stop")
    wait_for_gauges()
    if tab.has_text(css(".controllers"), office.title) { return }
    tab.click("Steady")
    wait(500ms)
  }
}

test "a reload opens on the network as it was ordered, until the user starts again" {
  set_time_limit(5m)
  tab = open_town()
  var twin = Town.under_way()
  wait(16s)
  running.run(edit twin, 16)
  (cathedral, lime, tube) = (Office.cathedral.cell(), hex.at(30, 8), hex.at(4, 4))
  for order in [Order.connect(cathedral), :split(lime), :dig(tube)] { twin.order(order) }

  use(tab, :lay, [cathedral, cathedral])
  use(tab, :split, [lime])
  wait(3s)
  stop_during_volley(tab, :northgate)
  use(tab, :dig, [tube])
  expect send_letter(tab, :northgate, :opera) == "waits at Northgate."

  tab.reload()
  expect kept_text(tab) == kept.encode(twin.planned(), false)
  expect blowers(tab) == ["Jade", "Cobalt", "Rose", "Lime"] and not tab.is_checked(engineer_switch)
  expect tab.texts(css(".clock")) == ["Day 1, 08:30"] and notices(tab) == []
  fresh = Report.of(Town.under_way(twin.planned()))
  total = fresh.waiting + fresh.riding + fresh.delivered
  expect ledger(tab) == [total, fresh.waiting, fresh.riding, fresh.delivered]
  expect send_letter(tab, :cathedral, :opera) == "waits at Cathedral."
  expect send_letter(tab, :northgate, :opera) == "needs a tube onward from Northgate."
  wait(16s)
  expect notices(tab) == ["Tanneries has opened, and needs a tube."]

  tab.click("Start again")
  tab.click("Cancel")
  tab.reload()
  expect blowers(tab).size == 4

  confirm_start_again(tab)
  tab.reload()
  expect blowers(tab) == ["Jade", "Cobalt", "Rose"] and not tab.is_checked(engineer_switch)
  expect keeps(tab, [])
  wait(16s)
  expect notices(tab) == ["Cathedral has opened, and needs a tube."]
}

test "an office that opens and the engineer's work are kept, though the user does nothing" {
  set_time_limit(5m)
  tab = open_page()
  wait(16s)
  tab.reload()
  expect tab.is_checked(engineer_switch)
  expect send_letter(tab, :cathedral, :opera) == "needs a tube onward from Cathedral."

  expect becomes_true(25s, () => tab.is_visible("The engineer has laid a tube to Cathedral."))
  tab.reload()
  expect send_letter(tab, :cathedral, :opera) == "waits at Cathedral."
}

test "a city whose blowers have all been dug up comes back that way, and can be built on" {
  set_time_limit(5m)
  tab = open_town()
  for blower in city.first_blowers {
    use(tab, :dig, [blower])
    wait(500ms)
  }

  tab.reload()
  expect blowers(tab) == [] and notices(tab) == []
  for office in Office.all[..12] {
    if office == :opera { continue }
    expect send_letter(tab, office, :opera) == "needs a tube onward from {office.title}."
  }

  tab.click(engineer_switch)
  use(tab, :split, [hex.at(17, 11)])
  expect becomes_true(25s, () => tab.is_visible("The engineer has laid a tube to Northgate."))
}

test "each tab runs its own town, and the one that was worked in last is kept" {
  set_time_limit(5m)
  (one, other) = (open_town(), open_town())
  use(one, :split, [hex.at(0, 0), hex.at(2, 0)])
  use(other, :split, [hex.at(0, 0)])
  wait(1s)
  expect (blowers(one).size, blowers(other).size) == (5, 4)

  // Neither opening a tab nor closing one is a change.
  third = open_page()
  expect blowers(third).size == 4
  one.click(engineer_switch)
  other.close()
  third.reload()
  expect blowers(third).size == 5
}

test "a tab that's only watched leaves another's undo alone, and keeps again once it's worked in" {
  set_time_limit(5m)
  first = open_stopped()
  use(first, :dig, [hex.at(4, 4)])
  second = open_page()
  first.click("Undo")
  for office in ["Cathedral", "Tanneries"] {
    expect becomes_true(31s, () => notices(second) == ["{office} has opened, and needs a tube."])
  }

  wait(15s)
  first.reload()
  first.click("Stop")
  expect keeps(first, [])
  expect send_letter(first, :northgate, :opera) == "waits at Northgate."

  use(second, :split, [hex.at(12, 14)])
  expect becomes_true(31s, () => notices(second) == ["Arsenal has opened, and needs a tube."])
  third = open_page()
  expect blowers(third).size == 4 and kept_offices(third) == Office.all[..15]
  expect send_letter(third, :northgate, :opera) == "needs a tube onward from Northgate."
}

test "a watched tab leaves what an older page has kept, and keeps again once that's cleared" {
  set_time_limit(5m)
  tab = open_town()
  other = kept.encode(sample.city_after(sample.crossing_orders), false)
  tab.store(:local, browsing.network_key, other)
  wait(16s)
  expect kept_text(tab) == other

  for key in tab.stored_keys(:local) { tab.store(:local, key, none) }
  wait(30s)
  expect kept_offices(tab) == Office.all[..14]
}

test "whatever spoiled thing was kept, the page says so, and opens as on a first visit" {
  set_time_limit(5m)
  tab = open_page()
  first_visit = tab.texts(css("aside"))
  expect notices(tab) == [] and blowers(tab) == ["Jade", "Cobalt", "Rose"]
  for text in kept.spoiled_texts() {
    tab.store(:local, browsing.network_key, text)
    tab.reload()
    expect notices(tab) == ["The old network couldn't be restored, so the city begins afresh."]
    expect tab.texts(css("aside")) == first_visit and tab.is_checked(engineer_switch)
    before = ledger(tab)[3]
    wait(5s)
    expect ledger(tab)[3] > before
  }

  // The next change takes its place.
  tab.click(engineer_switch)
  tab.reload()
  expect notices(tab) == [] and not tab.is_checked(engineer_switch)
}

test "if the browser stores nothing, the page says so once, and keeps again when it can" {
  set_time_limit(5m)
  tab = open_page(features: [:full_storage])
  use(tab, :split, [hex.at(17, 14)])
  tab.click(engineer_switch)
  expect notices(tab) == ["This browser won't store the network, so nothing is being kept."]
  wait(16s)
  expect notices(tab) == ["Cathedral has opened, and needs a tube."] and blowers(tab).size == 4

  tab.set_storage_full(false)
  tab.click(engineer_switch)
  tab.reload()
  expect blowers(tab).size == 4
}

test "a reload gives back a crossing with the same tube on top, also once a merge has joined the two" {
  set_time_limit(5m)
  tab = open_town()
  is_merged = each(false, true)
  make_crossing(tab)
  goal = if is_merged { hex.at(7, 9) } else { hex.at(12, 18) }
  use(tab, :lay, [sample.lime, goal])
  wait(500ms)
  if is_merged { use(tab, :dig, [sample.lime]) }

  tab.reload()
  expect notices(tab) == [] and blowers(tab).size == if is_merged { 3 } else { 4 }
  expect send_letter(tab, :old_mint, :opera) == "waits at Old Mint."

  // The switch is a change, so the page writes out the network that it opened on.
  tab.click(engineer_switch)
  later = if is_merged { sample.merging_orders } else { [sample.joining_order] }
  expect keeps(tab, sample.crossing_orders + later, has_engineer: true)
}

test "a network that was kept before tubes could cross opens with no message" {
  tab = open_page(kept.before_crossings.utf8_lossy())
  expect notices(tab) == [] and not tab.is_checked(engineer_switch)
}
