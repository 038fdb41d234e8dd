import test_tabs { BrowserTab, becomes_true, css, wait }
import ./browsing {
  confirm_start_again, engineer_switch, ledger, notices, open_stopped, open_town, pressed, run,
  wait_for_gauges,
}
import ./rules/city { Office }
import ./rules/hex
import ./steering { send_letter, use }

with test_tabs

const first_ledger: List<Int> = [113, 94, 17, 2]

test "a letter for open ground is refused, and one for the Opera is followed until it arrives" {
  tab = open_stopped()
  use(tab, :post, [Office.northgate.cell(), hex.at(12, 14)])
  wait_for_gauges()
  expect notices(tab) == ["A letter has to go to an office."] and ledger(tab) == first_ledger

  send_letter(tab, :northgate, :opera)
  tab.click("Steady")
  expect becomes_true(10s, () => tab.count(css(".letter")) == 0)
  expect notices(tab) == ["Your letter has arrived, after 7 s."]
}

test "an office that opens on the end of a tube isn't said to need one" {
  tab = open_stopped()
  use(tab, :lay, [hex.at(26, 10), Office.cathedral.cell()])
  run(tab, "Steady", 16s)
  expect notices(tab) == ["Cathedral has opened."]
  expect send_letter(tab, :cathedral, :opera) == "waits at Cathedral."
}

test "starting again drops the letter and the ledger, and leaves the tool, the speed and the switch" {
  tab = open_stopped()
  send_letter(tab, :northgate, :opera)
  run(tab, "Fast", 2s)
  confirm_start_again(tab)
  wait_for_gauges()
  expect tab.count(css(".letter")) == 0 and ledger(tab) == first_ledger
  expect pressed(tab) == ["Post a letter", "Stop"] and not tab.is_checked(engineer_switch)
  tab.press("s")
  expect pressed(tab) == ["Post a letter", "Fast"]
}

fn posted(tab: BrowserTab) -> Int {
  wait_for_gauges()
  ledger(tab)[0]
}

// Returns how many letters were taken, and what was said of the first that wasn't.
fn post_until_refused(tab: BrowserTab, from: Office, to: Office) -> (Int, Text) {
  wait(6s)
  before = posted(tab)
  while notices(tab).is_empty() { use(tab, :post, [from.cell(), to.cell()]) }

  (posted(tab) - before, notices(tab)[0])
}

test "a letter that's refused for lack of a route says so, and leaves room for twenty that have one" {
  set_time_limit(5m)
  tab = open_town()
  for box in [hex.at(7, 10), hex.at(24, 14)] {
    use(tab, :dig, [box])
    wait(4s)
  }

  tab.press("s")
  expect post_until_refused(tab, :old_mint, :infirmary).1
    == "That letter can't be taken, since no tubes lead there."
  expect post_until_refused(tab, :old_mint, :northgate)
    == (20, "That office can't take any more letters just now.")
}

test "a mailbag that's refused says whether its office is full or has no route" {
  set_time_limit(5m)
  tab = open_town()
  wait(16s)
  tab.press("s")
  for (office, bags, refusal) in [
    (Office.cathedral, 2, "That mailbag can't be taken, since no tubes lead to any other office."),
    (:old_mint, 4, "That office can't take any more letters just now."),
  ] {
    use(tab, :post, List.filled(2 * bags, office.cell()))
    wait(6s)
    for _ in 0..2 { tab.press("enter") }
    expect notices(tab) == [refusal]
  }
}
