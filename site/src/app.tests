import shading { vec2 }
import test_tabs { open_tab }
import ./looking { color, develop, is_brass, open_map }

with test_tabs

test "without a GPU, the page says what it needs" {
  expect open_tab("/").is_visible("This page needs WebGPU.")
}

test "the city is brass, with a green river, on a dark desk" {
  set_time_limit(120s)
  tab = open_map()
  develop(tab)
  expect is_brass(color(tab, vec2(30, 21)))
  river = color(tab, vec2(5, 13))
  expect river.g > river.r + 15
  expect color(tab, vec2(-1.9, 12)).r < 50
}
