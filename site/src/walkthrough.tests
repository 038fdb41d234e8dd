// README.md's first few minutes, step by step.
import test_tabs { BrowserTab, becomes_true, css, wait }
import ./browsing {
  blowers, confirm_start_again, engineer_switch, kept_text, ledger, notices, open_page,
  wait_for_gauges,
}
import ./kept
import ./rules/city { Office }
import ./rules/hex
import ./rules/layout { Livery }
import ./steering { send_letter, use }

with test_tabs

fn territories(tab: BrowserTab, offices: [Office]) -> List<Livery?> {
  found = kept.decode(kept_text(tab) else "") else panic("nothing is kept")
  offices.map(office => found.network.livery(office.cell()))
}

test "the first few minutes go as README.md says, for a quick reader or a slow one" {
  set_time_limit(5m)
  pause = each(0s, 3s, 50s)
  tab = open_page()
  wait(pause)
  tab.click(engineer_switch)
  tab.click("Stop")
  confirm_start_again(tab)
  wait_for_gauges()
  expect ledger(tab) == [113, 94, 17, 2]

  expect send_letter(tab, :northgate, :opera) == "waits at Northgate."
  tab.click("Steady")
  expect becomes_true(8s, () => notices(tab).has("Your letter has arrived, after 7 s."))

  expect becomes_true(9s, () => notices(tab).has("Cathedral has opened, and needs a tube."))
  wait(pause)
  tab.click("Stop")
  use(tab, :lay, [Office.cathedral.cell(), Office.cathedral.cell()])
  expect territories(tab, [:cathedral]) == [:cobalt]

  bend_below_gazette = hex.at(30, 8)
  use(tab, :split, [bend_below_gazette])
  tab.click("Steady")
  expect becomes_true(5s, () => blowers(tab).has("Lime"))
  expect territories(tab, [:gazette, :east_station]) == [:lime, :lime]

  wait(pause)
  tab.click("Undo")
  expect notices(tab).has("Your last order has been taken back.")
  expect becomes_true(5s, () => blowers(tab) == ["Jade", "Cobalt", "Rose"])
  expect territories(tab, [:gazette, :east_station, :cathedral]) == [:cobalt, :cobalt, :cobalt]
}
