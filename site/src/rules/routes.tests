import ./sample { box, cobalt, east, island, jade, south, west }

fn journey(from: Cell, to: Cell) -> List<Cell> {
  routes = Routes(Network(sample.two_territories()))
  var calls = List<Cell>(), here = from
  while routes.next_leg(here, to) is some(leg) {
    here = routes.legs[leg].end()
    calls.push(here)
  }

  calls
}

expect journey(west, south) == [jade, south]
expect journey(east, south) == [cobalt, box, jade, south]
expect journey(west, island).is_empty()
expect journey(island, west).is_empty()
