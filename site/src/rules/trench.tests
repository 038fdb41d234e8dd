import ./city
import ./sample { along_row, city_after, crossing, crossing_orders, lime }
import ./works { Order, Refusal }

fn crossings(network: Network) -> List<Cell> {
  network.layout.sites.filter_map((cell, site) => site.under.map(_ => cell)).sorted()
}

test "Lime's tube to Old Mint runs straight under Jade's, and gets no transfer box" {
  (before, network) = (city_after(crossing_orders[..2]), city_after(crossing_orders))
  expect network.paths.map(way => way.cells)
    == before.paths.map(way => way.cells) + [along_row(8, 12, 2)]
  expect network.paths.any(way => way.stop() == hex.at(7, 10) and way.cells.size == 5)
  expect crossings(network) == [crossing] and network.livery(crossing) == :jade
  expect network.layout.sites.count((_, site) => site.piece == :transfer_box) == 3
}

test "nothing is built on a crossing, whatever else is wrong with the order" {
  network = city_after(crossing_orders)
  for other in [lime, hex.at(9, 6), hex.at(14, 13), hex.at(3, 2), crossing] {
    expect works.carry_out(network, :lay(other, crossing)) fails Refusal.on_crossing
    expect works.carry_out(network, :lay(crossing, other)) fails Refusal.on_crossing
  }

  expect works.carry_out(network, :split(crossing)) fails Refusal.on_crossing
}

test "beside a crossing, a loop is refused by whose tube it is, and not by whose is on top" {
  (network, jade) = (city_after(crossing_orders), hex.at(9, 6))
  for (from, to) in [(lime, hex.at(7, 8)), (jade, hex.at(7, 9))] {
    expect works.carry_out(network, :lay(from, to)) fails Refusal.would_loop
  }

  for (from, to) in [(hex.at(5, 6), hex.at(7, 8)), (lime, hex.at(7, 9))] {
    expect works.carry_out(network, :lay(from, to)).paths.size == network.paths.size + 2
  }
}

test "a tube goes round a dead end that's near, and under a tube that has no way round" {
  (first, second) = (hex.at(12, 14), hex.at(17, 12))
  orders: List<Order> = [
    :split(first),
    :lay(first, hex.at(17, 14)),
    :split(second),
    :lay(second, hex.at(15, 16)),
  ]
  round = city_after(orders)
  expect crossings(round) == [] and round.upstream(hex.at(15, 16)).size == 4 + 2

  under = works.carry_out(round, :lay(first, hex.at(3, 14)))
  expect crossings(under).map(cell => (under.livery(cell), under.owner(cell, level: :lower)))
    == [(some(layout.Livery.rose), some(first))]
}

// Jade stands at (10, 4), and a wall of Cobalt's runs along row 10 from the west edge to this
// column.
fn across_wall(end: Int) -> Network {
  var built = Layout()
  built.put(hex.at(10, 4), :blower(:jade))
  built.put(hex.at(0, 10), :blower(:cobalt))
  built.join(along_row(10, end, 0))
  works.carry_out(Network(built), :lay(hex.at(10, 4), hex.at(10, 16)))
}

test "a tube goes four cells out of its way to miss a crossing, but not six" {
  (round, under) = (across_wall(14), across_wall(15))
  expect round.upstream(hex.at(10, 16)).size == 12 + 4 and crossings(round).size == 0
  expect under.upstream(hex.at(10, 16)).size == 12 and crossings(under).size == 1
}

// Jade's tubes run right across the map, along each of these rows.
fn striped(rows: [Int]) -> Network {
  var built = Layout()
  built.put(hex.at(0, 0), :blower(:jade))
  built.join(List.filled_by(hex.rows, row => hex.at(0, row)))
  for row in rows { built.join(along_row(row, hex.columns - 1, 0)) }
  Network(built)
}

test "a tube passes under three of its own territory's in a row" {
  network = works.carry_out(striped([4, 9, 10, 11]), :lay(hex.at(12, 4), hex.at(17, 14)))
  expect crossings(network) == [hex.at(14, 9), hex.at(15, 10), hex.at(15, 11)]
}

test "a transfer box goes elsewhere than on a crossing, or there's no room for one" {
  (blower, goal) = (hex.at(12, 4), hex.at(17, 14))
  var network = works.carry_out(striped([8, 9, 10, 14]), :split(blower))
  network = works.carry_out(network, :lay(blower, goal))
  expect crossings(network).size == 3 and network.paths.size == 2
  expect network.paths[0].stop() == hex.at(13, 7)

  tight = works.carry_out(striped([6, 7, 8]), :split(blower))
  expect works.carry_out(tight, :lay(blower, hex.at(14, 8))) fails Refusal.no_room_for_box
}

test "a split's transfer box is on no crossing, and knows the lower tube as its own" {
  network = city_after(crossing_orders + [Order.split(hex.at(4, 8))])
  expect network.layout.sites[crossing] == city_after(crossing_orders).layout.sites[crossing]
  expect network.layout.piece(hex.at(7, 8)) == :transfer_box
  expect network.blowers_at(hex.at(7, 8)) == [lime, hex.at(4, 8)]
}

test "a blower in the middle of the city can reach each of the later offices' squares" {
  middle = hex.at(16, 14)
  network = city_after([:split(middle)])
  for office in city.Office.all[city.first_offices..] {
    expect works.carry_out(network, :lay(middle, office.cell())).owner(office.cell()) == middle
  }
}

const square = city.Office.cathedral.cell()

// A wall of buildings runs along the Cathedral's row, from the east edge to this column, and its
// only gap is the empty square. Jade stands to the north.
fn walled(end: Int) -> Network {
  var built = Layout()
  built.put(hex.at(28, 10), :blower(:jade))
  for cell in along_row(14, hex.columns - 1, end) {
    if cell != square { built.put(cell, :transfer_box) }
  }

  Network(built)
}

fn engineers_tube(network: Network, from: Cell, to: Cell) -> Network {
  works.carry_out(network, :lay(from, to), builder: :engineer)
}

test "the engineer's tube goes round an empty square however far that is, or isn't laid" {
  (jade, goal) = (hex.at(28, 10), hex.at(28, 18))
  expect works.carry_out(walled(1), :lay(jade, goal)).upstream(goal).has(square)
  expect engineers_tube(walled(1), jade, goal).upstream(goal).has(hex.at(0, 14))
  expect engineers_tube(walled(0), jade, goal) fails Refusal.no_way
}

test "the engineer's tube neither begins nor ends on an empty square" {
  spur = hex.at(26, 10)
  expect engineers_tube(city.first_network(), spur, square) fails Refusal.no_way
  expect engineers_tube(
    city_after([:lay(spur, square)]),
    square,
    hex.at(28, 18),
  ) fails Refusal.no_way
}

test "a blower on an empty square gets no more than one tube from the engineer" {
  network = engineers_tube(city_after([:split(square)]), square, hex.at(28, 18))
  expect engineers_tube(network, square, hex.at(32, 15)) fails Refusal.no_way
}
