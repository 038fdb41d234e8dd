import random
import shading { Camera2d }
import ../aim { Tool }
import ../rules/city

fn Building.hides(self, place: Vec2) -> Bool {
  camera = Camera2d { top_left: vec2(0, 0), size: vec2(1, 1) }
  (fine, at) = (Stage { camera, pixel: 0.001, time: 0, night: 0 }, place - @center)
  drawn = match @kind {
    :blower => @blower(fine, at)
    :office => @office(fine, at)
    :transfer_box => @transfer_box(fine, at)
  }

  drawn.a > 0.99
}

test "the pointer means a building wherever that's drawn, and a tube wherever its middle shows" {
  network = city.first_network()
  layout = network.layout
  var rng = random.new(1)
  reach = each(F32(0.85), F32(1.9))
  for cell, _ in layout.sites {
    if in_cell(network, cell) is some(building) {
      for _ in 0..200 {
        place = building.center + direction(F32(rng.float() * tau)) * F32(rng.float())
        expect not building.hides(place) or Tool.dig.cell_near(layout, place, reach) == cell
      }
    } else {
      expect Tool.dig.cell_near(layout, hex.center(cell), reach) == cell
    }
  }
}
