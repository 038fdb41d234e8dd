import shading { vec2 }
import test_tabs { open_tab }
import ./looking { color, develop, hue, is_brass, open_map, place }

with test_tabs

test "without a GPU, the page says what it needs" {
  expect open_tab("/").is_visible("This page needs WebGPU.")
}

test "the city is brass, with a green river, on a dark desk" {
  set_time_limit(120s)
  tab = open_map()
  develop(tab)
  expect is_brass(color(tab, vec2(30, 21)))
  river = color(tab, vec2(5, 13))
  expect river.g > river.r + 15
  expect color(tab, vec2(-1.9, 12)).r < 50
}

test "tubes are in their territories' colors, and a switch stands on a brass wheel" {
  set_time_limit(120s)
  tab = open_map()
  develop(tab)
  expect hue(color(tab, place(7, 6))) == :green
  expect hue(color(tab, place(27, 8))) == :blue
  expect hue(color(tab, place(12, 20))) == :pink

  // Beside a plain tube, the same spot is in its shadow.
  expect color(tab, place(13, 6) - vec2(0, 0.31)).r
    > color(tab, place(12, 6) - vec2(0, 0.27)).r + 30
}
