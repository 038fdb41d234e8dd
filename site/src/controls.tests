import test_tabs { BrowserTab, css, wait }
import ./browsing { engineer_switch, open_page, open_town, pressed }

with test_tabs

test "a new office is announced, and gets its tube only if the engineer is at work" {
  set_time_limit(5m)
  tab = open_town()
  wait(16s)
  expect tab.is_visible("Cathedral has opened, and needs a tube.")
  for _ in 0..10 {
    wait(4s)
    expect not tab.is_visible("The engineer has laid a tube to Cathedral.")
  }

  tab.click(engineer_switch)
  wait(5s)
  expect tab.is_visible("The engineer has laid a tube to Cathedral.")
}

test "keys choose a tool and stop the clock" {
  tab = open_page()
  tab.press("b")
  tab.press("s")
  expect pressed(tab) == ["Add blower", "Stop"]
  tab.press("s")
  expect pressed(tab) == ["Add blower", "Steady"]
}

test "the help opens and closes" {
  tab = open_page()
  tab.click("How it works")
  expect tab.has_text(css("dialog"), "unless a capsule has waited 25 seconds")
  expect tab.has_text(css("dialog"), "Such a crossing is no join")
  expect tab.has_text(css("dialog"), "Undo takes back your last order")
  expect tab.has_text(css("dialog dl"), "Undo your last order")
  tab.click("Close")
  expect tab.count(css("dialog")) == 0
}

test "starting again asks first, and then turns the clock back" {
  tab = open_page()
  wait(6s)
  tab.click("Start again")
  expect tab.texts(css(".clock")) == ["Day 1, 09:00"]
  tab.click("Go back")
  wait(500ms)
  expect tab.texts(css(".clock")) == ["Day 1, 08:30"]
}

fn pressed_speed(tab: BrowserTab) -> List<Text> { tab.texts(css(".speeds [aria-pressed=true]")) }

test "S goes on at Fast after S, and at Slow after a click on Stop" {
  tab = open_page()
  tab.click("Fast")
  for _ in 0..2 { tab.press("s") }
  expect pressed_speed(tab) == ["Fast"]

  tab.click("Slow")
  tab.click("Stop")
  tab.press("s")
  expect pressed_speed(tab) == ["Slow"]
}

type Step = choose(Speed) | press_s
type Steps = List<Step> where it.size <= 12

test "however the clock was stopped, S goes on at the speed that it last ran at" (steps: Steps) {
  set_time_limit(5m)
  tab = open_page()
  var history: List<Speed> = [:steady]
  for step in steps {
    match step {
      :choose(speed) => tab.click(speed.label)
      :press_s => tab.press("s")
    }

    expected: Speed = match step {
      :choose(speed) => speed
      :press_s if history.last() != :stop => :stop
      :press_s => history.last_where(speed => speed != :stop) else panic("it began by running")
    }

    expect pressed_speed(tab) == [expected.label]
    history.push(expected)
  }
}
