import shading { vec2 }
import test_tabs { open_tab }
import ./looking { color, develop, hue, is_brass, open_map, place }

with test_tabs

test "without a GPU, the page says what it needs" {
  expect open_tab("/").is_visible("This page needs WebGPU.")
}

test "the city is brass, with a green river, on a dark desk" {
  set_time_limit(120s)
  tab = open_map()
  develop(tab)
  expect is_brass(color(tab, vec2(30, 21)))
  river = color(tab, vec2(5, 13))
  expect river.g > river.r + 15
  expect color(tab, vec2(-1.9, 12)).r < 50
}

test "tubes are in their territories' colors, and a switch stands on a brass wheel" {
  set_time_limit(120s)
  tab = open_map()
  develop(tab)
  expect hue(color(tab, place(7, 6))) == :green
  expect hue(color(tab, place(27, 8))) == :blue
  expect hue(color(tab, place(12, 20))) == :pink

  // Beside a plain tube, the same spot is in its shadow.
  expect color(tab, place(13, 6) - vec2(0, 0.31)).r
    > color(tab, place(12, 6) - vec2(0, 0.27)).r + 30
}

test "blowers, offices and transfer boxes stand where the network has them" {
  set_time_limit(120s)
  tab = open_map()
  develop(tab)
  expect hue(color(tab, place(25, 8) + vec2(-0.17, -0.65))) == :blue

  // An office has an ivory envelope on its enamel.
  expect hue(color(tab, place(3, 2) + vec2(0, -0.29))) == :green
  expect color(tab, place(3, 2) + vec2(0.12, 0.08)).b > 150

  // The box that's halfway from jade to cobalt has an arrow for each.
  arrows = [-0.14, 0.14].map(y => hue(color(tab, place(17, 6) + vec2(0, F32(y)))))
  expect arrows == [:green, :blue]
}
