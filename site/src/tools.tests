import shading { direction, vec2 }
import test_tabs { css, wait }
import ./looking { open_map, place }

with test_tabs

test "on a phone, a letter that's let go a few pixels down an office's tube is posted to it" {
  set_time_limit(20m)
  tab = open_map()
  tab.resize(390, 800)
  wait(100ms)
  tab.click("Post a letter")
  looking.drag(tab, place(15, 9), place(3, 2) + vec2(0.35, 0.6))
  expect tab.texts(css(".letter")) == ["Your letter for Northgate waits at Opera."]
}
