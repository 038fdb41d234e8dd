import test_tabs { css, open_tab, wait }
import ./rules/town { Town }

with test_tabs

test "the cabinet shows the town's own figures, each under its own heading" {
  tab = open_tab("/")
  tab.resize(1400, 900)
  expected = Report.of(Town.under_way())
  expect tab.texts(css(".ledger dt")) == ["Posted", "Waiting", "In volleys", "Delivered"]
  figures = [expected.posted, expected.waiting, expected.riding, expected.delivered]
  expect tab.texts(css(".ledger dd")) == figures.map(figure => "{figure}")
  expect tab.texts(css(".service"))
    == ["A letter takes about {expected.journey_seconds else 0} s. 0 overdue."]
  expect tab.attribute(css(".needle"), "style") is some(style)
    and style.contains("{(expected.journey_seconds else 0) * 2}deg")
  expect tab.texts(css(".controllers td")) == expected.blowers.flat_map(row => [
    row.name,
    "{row.doing} {row.reason}".trim(),
    "{row.queued}",
  ])
}

test "the clock runs at the chosen speed, and announces a rush" {
  tab = open_tab("/")
  tab.set_frame_rate(10)
  tab.click("Stop")
  wait(5s)
  expect tab.is_visible("Day 1, 08:30")
  tab.click("Fast")
  wait(4s)
  expect tab.is_visible("Day 1, 09:40") and tab.is_visible("Orders pour in to the Exchange.")
}
