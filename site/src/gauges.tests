import random
import test_tabs { BrowserTab, css, wait }
import ./aim { Tool }
import ./browsing { Feature, ledger, open_page }
import ./kept
import ./rules/city
import ./rules/day
import ./rules/hex
import ./rules/network { Network }
import ./rules/sample
import ./rules/town { Town }
import ./rules/works { Order }
import ./steering { key_of, send_letter, steer }

with test_tabs

test "the cabinet shows the town's own figures, each under its own heading" {
  tab = open_page()
  tab.resize(1400, 900)
  expected = Report.of(Town.under_way())
  expect tab.texts(css(".ledger dt")) == ["Posted", "Waiting", "In volleys", "Delivered"]
  expect ledger(tab) == [expected.posted, expected.waiting, expected.riding, expected.delivered]
  expect tab.texts(css(".service"))
    == ["A letter takes about {expected.journey_seconds else 0} s. 0 overdue."]
  expect tab.attribute(css(".needle"), "style") is some(style)
    and style.contains("{(expected.journey_seconds else 0) * 2}deg")
  expect tab.texts(css(".controllers td")) == expected.blowers.flat_map(row => [
    row.name,
    "{row.doing} {row.reason}".trim(),
    "{row.queued}",
  ])
}

test "the clock runs at the chosen speed, and announces a rush" {
  tab = open_page(frame_rate: 10)
  tab.click("Stop")
  wait(5s)
  expect tab.is_visible("Day 1, 08:30")
  tab.click("Fast")
  wait(4s)
  expect tab.is_visible("Day 1, 09:40") and tab.is_visible("Orders pour in to the Exchange.")
}

// The first network, with this many blowers in all.
fn with_blowers(count: Int) -> Network {
  if count == 0 {
    return sample.city_after(city.first_blowers.map(blower => Order.dig(blower)))
  }

  sample.city_after(List.filled_by(count - 3, k => Order.split(hex.at(26 + 2 * k, 18))))
}

fn bottom(tab: BrowserTab, selector: Str, text: Str) -> F64 {
  box = tab.bounding_box(css(selector, text: text))
  box.y + box.height
}

test "with any number of blowers, and a letter on show, the buttons stay in view" {
  set_time_limit(5m)
  tab = open_page(kept.encode(with_blowers(each(0, 3, 8)), false))
  tab.click("Stop")
  send_letter(tab, :northgate, :opera)

  // The dial comes back at 741 pixels.
  for height in [640, 741, 900] {
    tab.resize(1200, height)
    for label in ["Undo", "Stop", "How it works", "Start again"] {
      expect bottom(tab, "button", label) <= F64(height)
    }
  }
}

// The labels of the cabinet's buttons that aren't wholly in a window of this height.
fn cut_off(tab: BrowserTab, height: Int) -> List<Text> {
  labels = tab.texts(css("aside button"))
  expect labels.size == 11
  var hidden = List<Text>()
  for at, box in tab.bounding_boxes(css("aside button")) {
    if box.y < 0.0 or box.y + box.height > F64(height) { hidden.push(labels[at]) }
  }

  hidden
}

test "on a touch screen at 1200 by 640, with a letter on show, each button is in view and 44 high" {
  set_time_limit(5m)
  tab = open_page(kept.encode(with_blowers(each(3, 8)), false), features: [:touch_screen])
  tab.resize(1200, 640)
  tab.click("Stop")
  send_letter(tab, :northgate, :opera)
  for tool in Tool.all {
    tab.press(key_of(tool))
    expect cut_off(tab, 640) == []
    expect tab.bounding_boxes(css("aside button")).all(box => box.height == 44.0)
  }
}

test "through a day of news, hints and refusals, no button is cut off at 640 pixels or more" {
  set_time_limit(10m)

  // East Station has no tube, so the letter stays on show, in its longest words.
  network = works.carry_out(with_blowers(8), :dig(hex.at(30, 8)))
  features: List<Feature> = each([], [:touch_screen])
  tab = open_page(kept.encode(network, false), features: features)
  send_letter(tab, :east_station, :fish_market)
  tab.click("Fast")
  var said = Set<Text>(), rng = random.new(1)
  var here: hex.Cell = city.Office.fish_market.cell()
  steering.go_to(tab, here)
  for turn in 0..20 {
    wait(4s)
    tab.press(key_of(Tool.all[turn % 4]))
    next = hex.step(here, rng.below(3) - 1, rng.below(3) - 1)
    steer(tab, here, next)
    here = next
    for words in tab.texts(css(".rush, .hint")) { said.add(words) }

    // The dial comes back at 741 pixels.
    for height in [640, 741, 640 + rng.below(260)] {
      tab.resize(1200, height)
      expect cut_off(tab, height) == []
    }
  }

  expect day.Rush.all.all(rush => said.has(rush.news))
  expect works.Refusal.all.any(refusal => said.has(refusal.reason))
}

test "where eight blowers don't fit, the table scrolls to the last" {
  set_time_limit(5m)
  tab = open_page(kept.encode(with_blowers(8), false))
  tab.resize(1200, 640)
  table = tab.bounding_box(css(".controllers"))
  expect bottom(tab, ".controllers b", "Pearl") > table.y + table.height
  tab.scroll_by(css(".controllers"), 0.0, 200.0)
  wait(500ms)
  expect bottom(tab, ".controllers b", "Pearl") <= table.y + table.height
}

test "with no blowers, the table says to add one" {
  set_time_limit(5m)
  tab = open_page(kept.encode(with_blowers(0), false))
  tab.resize(1200, 640)
  expect tab.texts(css(".controllers strong"))
    == ["There are no blowers. Add one to get the mail moving."]
  (table, message) =
    (tab.bounding_box(css(".controllers")), tab.bounding_box(css(".controllers strong")))
  expect message.y + message.height <= table.y + table.height
}
