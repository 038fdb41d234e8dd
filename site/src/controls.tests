import test_tabs { css, open_tab, wait }

with test_tabs

test "a new office is announced, and gets its tube only if the engineer is at work" {
  set_time_limit(5m)
  tab = open_tab("/")
  tab.set_frame_rate(4)
  tab.click("Let the city engineer build too")
  wait(16s)
  expect tab.is_visible("Cathedral has opened, and needs a tube.")
  for _ in 0..10 {
    wait(4s)
    expect not tab.is_visible("The engineer has laid a tube to Cathedral.")
  }

  tab.click("Let the city engineer build too")
  wait(5s)
  expect tab.is_visible("The engineer has laid a tube to Cathedral.")
}
