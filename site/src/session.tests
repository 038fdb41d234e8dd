import test_tabs { BrowserTab, becomes_true, css, wait }
import ./browsing {
  blowers, engineer_switch, keeps, kept_offices, kept_text, ledger, network_key, notices, open_page,
  open_town, confirm_start_again, wait_for_gauges,
}
import ./report { Report }
import ./rules/city { Office }
import ./rules/hex
import ./rules/sample
import ./steering { enter_at, go_to_corner }

with test_tabs

fn posted(tab: BrowserTab) -> Int {
  wait_for_gauges()
  ledger(tab)[0]
}

// Returns how many letters were taken, and what was said of the first that wasn't.
fn post_until_refused(tab: BrowserTab, edit cursor: Cell, from: Office, to: Office) -> (Int, Text) {
  wait(6s)
  before = posted(tab)
  while notices(tab).is_empty() {
    for office in [from, to] { enter_at(tab, edit cursor, office.cell()) }
  }

  (posted(tab) - before, notices(tab)[0])
}

test "a letter that's refused for lack of a route says so, and leaves room for twenty that have one" {
  set_time_limit(5m)
  tab = open_town()
  go_to_corner(tab)
  var cursor: Cell = 0
  tab.press("d")
  for box in [hex.at(7, 10), hex.at(24, 14)] {
    enter_at(tab, edit cursor, box)
    wait(4s)
  }

  for key in ["s", "l"] { tab.press(key) }
  expect post_until_refused(tab, edit cursor, :old_mint, :infirmary).1
    == "That letter can't be taken, since no tubes lead there."
  expect post_until_refused(tab, edit cursor, :old_mint, :northgate)
    == (20, "That office can't take any more letters just now.")
}

test "a mailbag that's refused says whether its office is full or has no route" {
  set_time_limit(5m)
  tab = open_town()
  go_to_corner(tab)
  var cursor: Cell = 0
  wait(16s)
  for key in ["s", "l"] { tab.press(key) }
  for (office, bags, refusal) in [
    (Office.cathedral, 2, "That mailbag can't be taken, since no tubes lead to any other office."),
    (:old_mint, 4, "That office can't take any more letters just now."),
  ] {
    for _ in 0..2 * bags { enter_at(tab, edit cursor, office.cell()) }
    wait(6s)
    for _ in 0..2 { tab.press("enter") }
    expect notices(tab) == [refusal]
  }
}

// Posts a letter from an office to the Opera, to see whether that office is open and has its tube.
fn letter_from(tab: BrowserTab, from: Office) -> Text {
  var cursor: Cell = 0
  go_to_corner(tab)
  tab.press("l")
  for office in [from, :opera] { enter_at(tab, edit cursor, office.cell()) }
  tab.texts(css(".letter")).join("").replace("Your letter for Opera ", "")
}

fn stop_during_volley(tab: BrowserTab, office: Office) {
  loop {
    tab.click("Stop")
    wait_for_gauges()
    if tab.has_text(css(".controllers"), office.title) { return }
    tab.click("Steady")
    wait(500ms)
  }
}

test "a reload opens on the network as it was ordered, until the user starts again" {
  set_time_limit(5m)
  tab = open_town()
  go_to_corner(tab)
  var cursor: Cell = 0, twin = Town.under_way()
  wait(16s)
  for _ in 0..16 * ticks.per_second { twin.tick() }
  (cathedral, lime, tube) = (Office.cathedral.cell(), hex.at(30, 8), hex.at(4, 4))
  for order in [Order.connect(cathedral), :split(lime), :dig(tube)] { twin.order(order) }

  for _ in 0..2 { enter_at(tab, edit cursor, cathedral) }
  tab.press("b")
  enter_at(tab, edit cursor, lime)
  wait(3s)
  stop_during_volley(tab, :northgate)
  tab.focus(css("canvas"))
  go_to_corner(tab)
  cursor = 0
  tab.press("d")
  enter_at(tab, edit cursor, tube)
  expect letter_from(tab, :northgate) == "waits at Northgate."

  tab.reload()
  expect kept_text(tab) == kept.encode(twin.planned(), false)
  expect blowers(tab) == ["Jade", "Cobalt", "Rose", "Lime"] and not tab.is_checked(engineer_switch)
  expect tab.texts(css(".clock")) == ["Day 1, 08:30"] and notices(tab) == []
  fresh = Report.of(Town.under_way(twin.planned()))
  total = fresh.waiting + fresh.riding + fresh.delivered
  expect ledger(tab) == [total, fresh.waiting, fresh.riding, fresh.delivered]
  expect letter_from(tab, :cathedral) == "waits at Cathedral."
  expect letter_from(tab, :northgate) == "needs a tube onward from Northgate."
  wait(16s)
  expect notices(tab) == ["Tanneries has opened, and needs a tube."]

  tab.click("Start again")
  tab.click("Cancel")
  tab.reload()
  expect blowers(tab).size == 4

  confirm_start_again(tab)
  tab.reload()
  expect blowers(tab) == ["Jade", "Cobalt", "Rose"] and not tab.is_checked(engineer_switch)
  expect keeps(tab, [])
  wait(16s)
  expect notices(tab) == ["Cathedral has opened, and needs a tube."]
}

test "an office that opens and the engineer's work are kept, though the user does nothing" {
  set_time_limit(5m)
  tab = open_page()
  wait(16s)
  tab.reload()
  expect tab.is_checked(engineer_switch)
  expect letter_from(tab, :cathedral) == "needs a tube onward from Cathedral."

  expect becomes_true(25s, () => tab.is_visible("The engineer has laid a tube to Cathedral."))
  tab.reload()
  expect letter_from(tab, :cathedral) == "waits at Cathedral."
}

test "a city whose blowers have all been dug up comes back that way, and can be built on" {
  set_time_limit(5m)
  tab = open_town()
  go_to_corner(tab)
  var cursor: Cell = 0
  tab.press("d")
  for blower in city.first_blowers {
    enter_at(tab, edit cursor, blower)
    wait(500ms)
  }

  tab.reload()
  expect blowers(tab) == [] and notices(tab) == []
  for office in Office.all[..12] {
    if office == :opera { continue }
    expect letter_from(tab, office) == "needs a tube onward from {office.title}."
  }

  tab.click(engineer_switch)
  for key in ["b", "up", "up", "up", "enter"] { tab.press_in(css("canvas"), key) }
  expect becomes_true(25s, () => tab.is_visible("The engineer has laid a tube to Northgate."))
}

test "each tab runs its own town, and the one that was worked in last is kept" {
  set_time_limit(5m)
  (one, other) = (open_town(), open_town())
  for tab in [one, other] { go_to_corner(tab) }
  for key in ["b", "enter", "right", "right", "enter"] { one.press(key) }
  for key in ["b", "enter"] { other.press(key) }
  wait(1s)
  expect (blowers(one).size, blowers(other).size) == (5, 4)

  // Neither opening a tab nor closing one is a change.
  third = open_page()
  expect blowers(third).size == 4
  one.click(engineer_switch)
  other.close()
  third.reload()
  expect blowers(third).size == 5
}

test "a tab that's only watched leaves another's undo alone, and keeps again once it's worked in" {
  set_time_limit(5m)
  first = open_town()
  go_to_corner(first)
  var cursor: Cell = 0
  for key in ["s", "d"] { first.press(key) }
  enter_at(first, edit cursor, hex.at(4, 4))
  second = open_page()
  first.click("Undo")
  for office in ["Cathedral", "Tanneries"] {
    expect becomes_true(31s, () => notices(second) == ["{office} has opened, and needs a tube."])
  }

  wait(15s)
  first.reload()
  first.click("Stop")
  expect keeps(first, [])
  expect letter_from(first, :northgate) == "waits at Northgate."

  cursor = 0
  go_to_corner(second)
  second.press("b")
  enter_at(second, edit cursor, hex.at(12, 14))
  expect becomes_true(31s, () => notices(second) == ["Arsenal has opened, and needs a tube."])
  third = open_page()
  expect blowers(third).size == 4 and kept_offices(third) == Office.all[..15]
  expect letter_from(third, :northgate) == "needs a tube onward from Northgate."
}

test "a watched tab leaves what an older page has kept, and keeps again once that's cleared" {
  set_time_limit(5m)
  tab = open_town()
  other = kept.encode(sample.city_after(sample.crossing_orders), false)
  tab.store(:local, network_key, other)
  wait(16s)
  expect kept_text(tab) == other

  for key in tab.stored_keys(:local) { tab.store(:local, key, none) }
  wait(30s)
  expect kept_offices(tab) == Office.all[..14]
}

test "whatever spoiled thing was kept, the page says so, and opens as on a first visit" {
  set_time_limit(5m)
  tab = open_page()
  first_visit = tab.texts(css("aside"))
  expect notices(tab) == [] and blowers(tab) == ["Jade", "Cobalt", "Rose"]
  for text in kept.spoiled_texts() {
    tab.store(:local, network_key, text)
    tab.reload()
    expect notices(tab) == ["The old network couldn't be restored, so the city begins afresh."]
    expect tab.texts(css("aside")) == first_visit and tab.is_checked(engineer_switch)
    before = ledger(tab)[3]
    wait(5s)
    expect ledger(tab)[3] > before
  }

  // The next change takes its place.
  tab.click(engineer_switch)
  tab.reload()
  expect notices(tab) == [] and not tab.is_checked(engineer_switch)
}

test "if the browser stores nothing, the page says so once, and keeps again when it can" {
  set_time_limit(5m)
  tab = open_page(features: [:full_storage])
  for key in ["tab", "b", "down", "enter"] { tab.press(key) }
  tab.click(engineer_switch)
  expect notices(tab) == ["This browser won't store the network, so nothing is being kept."]
  wait(16s)
  expect notices(tab) == ["Cathedral has opened, and needs a tube."] and blowers(tab).size == 4

  tab.set_storage_full(false)
  tab.click(engineer_switch)
  tab.reload()
  expect blowers(tab).size == 4
}

// Makes the ticket's crossing by keys, and leaves Lay tube in hand.
fn make_crossing(tab: BrowserTab, edit cursor: Cell) {
  tab.press("d")
  enter_at(tab, edit cursor, hex.at(3, 6))
  tab.press("b")
  enter_at(tab, edit cursor, sample.lime)
  tab.press("t")
  for cell in [sample.lime, Office.old_mint.cell()] { enter_at(tab, edit cursor, cell) }
}

test "a blower on a crossing is refused, and so is a drag to one or from one" {
  set_time_limit(5m)
  tab = open_town()
  go_to_corner(tab)
  var cursor: Cell = 0
  tab.press("s")
  make_crossing(tab, edit cursor)
  for (key, cells) in [
    ("b", [sample.crossing].list()),
    ("t", [sample.lime, sample.crossing].list()),
    ("t", [sample.crossing, hex.at(10, 10)].list()),
  ] {
    tab.press(key)
    for cell in cells { enter_at(tab, edit cursor, cell) }
    expect notices(tab) == ["That's a crossing, and nothing can be built on one."]
    wait(6s)
  }

  expect keeps(tab, sample.crossing_orders)
}

test "a reload gives back a crossing with the same tube on top, also once a merge has joined the two" {
  set_time_limit(5m)
  tab = open_town()
  go_to_corner(tab)
  var cursor: Cell = 0
  is_merged = each(false, true)
  make_crossing(tab, edit cursor)
  goal = if is_merged { hex.at(7, 9) } else { hex.at(12, 18) }
  for cell in [sample.lime, goal] { enter_at(tab, edit cursor, cell) }
  wait(500ms)
  tab.press("d")
  if is_merged { enter_at(tab, edit cursor, sample.lime) }

  tab.reload()
  expect notices(tab) == [] and blowers(tab).size == if is_merged { 3 } else { 4 }
  expect letter_from(tab, :old_mint) == "waits at Old Mint."

  // The switch is a change, so the page writes out the network that it opened on.
  tab.click(engineer_switch)
  later = if is_merged { sample.merging_orders } else { [sample.joining_order] }
  expect keeps(tab, sample.crossing_orders + later, has_engineer: true)
}

test "a network that was kept before tubes could cross opens with no message" {
  tab = open_page(kept.before_crossings.utf8_lossy())
  expect notices(tab) == [] and not tab.is_checked(engineer_switch)
}
