import ./sample { box, cobalt, east, fork, island, jade, south, west }

fn after(orders: [Order]) -> Network {
  var network = Network(sample.two_territories())
  for order in orders { network = carry_out(network, order) }
  network
}

fn stops(network: Network, blower: Cell) -> List<Cell> {
  network.paths.filter(way => way.blower() == blower).map(way => way.stop()).sorted()
}

test "a tube can be laid to an office or from it, in one go or in several" {
  bend = hex.at(10, 12)
  for orders in [
    [Order.lay(fork, island)].list(),
    [:lay(island, fork)],
    [:lay(fork, bend), :lay(bend, island)],
  ] {
    expect stops(after(orders), jade) == [west, box, south, island]
  }
}

test "a tube runs straight where nothing is in its way" {
  expect after([:lay(fork, hex.at(10, 12))]).upstream(hex.at(10, 12)).find(fork) == 8
}

test "an office is connected to the nearest tube" {
  expect after([:lay(hex.at(20, 4), hex.at(17, 12)), :connect(island)]).livery(island) == :cobalt
  expect after([:lay(fork, hex.at(11, 12)), :connect(island)]).livery(island) == :jade
}

test "a tube between two territories gets a transfer box" {
  network = after([:lay(hex.at(9, 4), hex.at(20, 4))])
  shared = stops(network, jade).filter(stop => stops(network, cobalt).has(stop))
  expect shared.size == 2 and shared.all(stop => network.layout.piece(stop) == :transfer_box)
}

expect after([:lay(fork, hex.at(9, 4))]) fails Refusal.would_loop
expect after([:lay(fork, fork)]) fails Refusal.would_loop
expect after([:lay(fork, box)]) fails Refusal.would_loop
expect after([:lay(fork, east)]) fails Refusal.office_taken
expect after([:lay(island, east)]) fails Refusal.no_air
