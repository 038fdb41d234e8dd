import test_tabs { BrowserTab, css, wait }
import ./rules/city { Office }
import ./rules/hex
import ./steering { enter_at, notices, open_town }

with test_tabs

fn posted(tab: BrowserTab) -> Int {
  wait(250ms)
  tab.texts(css(".ledger dd"))[0].to_int() else panic("that isn't a number")
}

// Returns how many letters were taken, and what was said of the first that wasn't.
fn post_until_refused(tab: BrowserTab, edit cursor: Cell, from: Office, to: Office) -> (Int, Text) {
  wait(6s)
  before = posted(tab)
  while notices(tab).is_empty() {
    for office in [from, to] { enter_at(tab, edit cursor, office.cell()) }
  }

  (posted(tab) - before, notices(tab)[0])
}

test "a letter that's refused for lack of a route says so, and leaves room for twenty that have one" {
  set_time_limit(5m)
  tab = open_town()
  var cursor: Cell = 0
  tab.press("d")
  for box in [hex.at(7, 10), hex.at(24, 14)] {
    enter_at(tab, edit cursor, box)
    wait(4s)
  }

  for key in ["s", "l"] { tab.press(key) }
  expect post_until_refused(tab, edit cursor, :old_mint, :infirmary).1
    == "That letter can't be taken, since no tubes lead there."
  expect post_until_refused(tab, edit cursor, :old_mint, :northgate)
    == (20, "That office can't take any more letters just now.")
}

test "a mailbag that's refused says whether its office is full or has no route" {
  set_time_limit(5m)
  tab = open_town()
  var cursor: Cell = 0
  wait(16s)
  for key in ["s", "l"] { tab.press(key) }
  for (office, bags, refusal) in [
    (Office.cathedral, 2, "That mailbag can't be taken, since no tubes lead to any other office."),
    (:old_mint, 4, "That office can't take any more letters just now."),
  ] {
    for _ in 0..2 * bags { enter_at(tab, edit cursor, office.cell()) }
    wait(6s)
    for _ in 0..2 { tab.press("enter") }
    expect notices(tab) == [refusal]
  }
}
