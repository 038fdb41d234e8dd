import shading { direction }
import test_tabs { css, wait }
import ./rules/city { Office }
import ./rules/hex
import ./looking { open_map, place }

with test_tabs

test "on a phone, a finger posts a letter from anywhere near one office to anywhere near another" {
  set_time_limit(20m)
  tab = open_map()
  tab.resize(390, 800)
  wait(100ms)
  tab.click("Stop")
  tab.click("Post a letter")
  for turn, from in Office.all[..12] {
    to = Office.all[(turn + 5) % 12]
    miss = direction(F32(turn)) * 1.2
    (x, y) = looking.position(tab, hex.center(from.cell()) + miss)
    tab.finger_down(css("canvas"), x, y)
    (to_x, to_y) = looking.position(tab, hex.center(to.cell()) - miss)
    tab.finger_move(css("canvas"), to_x, to_y)
    tab.finger_up()
    expect tab.texts(css(".letter")) == ["Your letter for {to.title} waits at {from.title}."]
  }
}
