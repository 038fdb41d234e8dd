import shading { vec2 }
import ./rules/city

test "a click on a blower's painted band means the blower, and not the tube that runs under it" {
  jade = city.first_blowers[0]
  expect Tool.dig.cell_near(city.first_network().layout, hex.center(jade) - vec2(0.65, 0), 0.85)
    == jade
}
